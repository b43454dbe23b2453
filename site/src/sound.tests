import test_tabs { css, wait }
import ./helpers {
  load, open_night, open_phone, pick_row, put_finger, slide_finger, throw_and_wait,
}

// Whether a note has been played since the last hush.
type Air { is_ringing: Bool = false }

fn Air.set(edit self, is_ringing: Bool) { @is_ringing = is_ringing }
fn Air.rings(self) -> Bool { @is_ringing }

shared port Room = Air { set, rings }

type FakeSpeaker {}

FakeSpeaker is Speaker {
  fn wake(self) {}
  fn play(self, _note: Note) { Room.set(true) }
  fn hush(self) { Room.set(false) }
}

with test_tabs, Room = Air {}, Speaker = FakeSpeaker {}

fn heard() -> List<Note> { Speaker.play.calls.map(call => call.args.note) }

test "a dive's sounds reach the speaker, each once" {
  (night, air, force, cue) =
    each((1, 80, 30, Cue.meal), (3, 140, 85, :squeeze), (5, 65, 30, :theft))
  tab = open_night(night)
  helpers.play(tab, 2, air, 0, force)
  wait(3s)
  expect heard() == notes(:splash) + notes(cue)
}

test "nothing is played while the sound is off, or saved up for when it's back on" {
  tab = open_night(1)
  tab.click("Sound")
  tab.click("Throw the pod")
  wait(2s)
  tab.click("Sound")
  wait(12s)
  expect heard() == notes(:meal)
}

test "looking back is silent, through the splash, the squeeze and a meal" {
  (night, pieces, air, force) = each((7, 4, 85, 100), (1, 2, 80, 30))
  tab = open_night(night)
  helpers.play(tab, pieces, air, 0, force)
  earlier = heard()
  pick_row(tab, 1)
  for tick in ["0", "1", "202", "203", tab.value("Time")] {
    tab.type("Time", tick)
    wait(400ms)
  }

  tab.press("escape")
  wait(3s)
  expect not earlier.is_empty() and heard() == earlier
}

test "turning the sound off cuts a chime short" {
  tab = open_night(1)
  throw_and_wait(tab)
  expect Room.rings()
  tab.click("Sound")
  expect not Room.rings()
}

test "no sound outlasts the switch, even if that's pressed in another tab" {
  tab = open_night(3)
  load(tab, 2, 140, 0, 85)
  tab.click("Throw the pod")

  // The splash is at 0.7 s, and the squeeze at 2.9.
  wait(each(1s, 3200ms))
  expect Room.rings()
  if each(false, true) { tab.store(:local, "muted", "true") } else { tab.click("Sound") }
  expect not Room.rings()
}

test "the speaker is woken by the click that throws, before there's anything to play" {
  tab = open_night(1)
  earlier = Speaker.wake.calls.size
  tab.click("Throw the pod")
  expect Speaker.wake.calls.size > earlier and heard().is_empty()
}

type Gesture = click | key | release | touch

test "each click, release or key press wakes the speaker unless the sound is off, and no frame does" {
  set_time_limit(120s)
  (gesture, is_off) = (each(Gesture.click, :key, :release, :touch), each(false, true))
  tab = if gesture == :touch { open_phone(1) } else { open_night(1) }
  if is_off { tab.click("Sound") }
  earlier = Speaker.wake.calls.size
  match gesture {
    :click => tab.fire_event("Throw the pod", "click")
    :key => tab.press("t")
    :release => {
      // It ends outside the sea.
      tab.point_at(css("#sea"), 200.0, 200.0)
      tab.pointer_down()
      tab.point_at(css("#sea"), -40.0, 200.0)
      tab.pointer_up()
    }
    :touch => {
      // A finger that has moved makes no click.
      put_finger(tab, 400.0, 135.0)
      slide_finger(tab, 400.0, 400.0)
      tab.finger_up()
    }
  }

  woken = Speaker.wake.calls.size
  expect (woken == earlier) == is_off
  wait(2s)
  expect Speaker.wake.calls.size == woken
}

test "the click that turns the sound on wakes the speaker" {
  tab = open_night(1)
  tab.click("Sound")
  earlier = Speaker.wake.calls.size
  tab.click("Sound")
  expect Speaker.wake.calls.size > earlier
}
