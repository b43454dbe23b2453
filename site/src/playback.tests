import ./rules/nights { nights }
import ./rules/plunge { Throw }

// The cues of a night's first plan at this force, in frames that are `ticks` apart.
fn heard(night: Int, force: Int, ticks: F64) -> List<Cue> {
  chart = nights[night - 1]
  plan = chart.advice[0]
  dive = Dive(chart.sea, chart.animals, plan.pod, Throw { ..plan.throw, force })
  var cues = List<Cue>(), clock = -toss_ticks
  while clock < F64(dive.last_tick()) + afterglow_ticks {
    cues.append(Playback { dive, clock: clock + ticks }.cues_since(clock))
    clock += ticks
  }

  cues
}

test "each sound is heard once, whatever the frame rate" {
  ticks = each(0.5, 1.0, 47.3)
  expect heard(3, 25, ticks) == [:splash]
  expect heard(3, 55, ticks) == [:splash, :meal]
  expect heard(3, 85, ticks) == [:splash, :squeeze]
  expect heard(5, 30, ticks) == [:splash, :theft]
}
