// Aiming with a pointer. The arrow's tip follows it, and letting go of a drag throws the pod.
import browser
import ./deck
import ./game
import ./paint/frame { Frame, Spot }
import ./paint/pods { arrow_meters }
import ./rules/plunge { least_force, most_force }

// A press that moves fewer pixels than this only aims, so that a stray click doesn't cost a pod.
const shortest_drag = 12.0

// A mouse drags from anywhere, but a finger only from the handle at the arrow's tip. Elsewhere it
// can only tap, and the rest is left to the browser, which scrolls and zooms.
type Hold = mouse | handle | tap

data Grip {
  pointer: Int,
  hold: Hold,
  start: Spot,
  is_drag: Bool = false,
  is_in_water: Bool = false,
}

var grip: Grip? = none

// Some browsers don't own to a touch screen, so a finger is taken as proof of one.
pub var has_touch_screen = Window.matches_media("(any-pointer: coarse)")

// Nobody is ever left aiming a pod that can't be thrown.
tested claim @grip is none or deck.can_throw

pub live is_dragging = @grip?.is_drag else false
pub live will_throw = @grip is some(held) and held.is_drag and held.is_in_water

pub fn press(event: PointerEvent) {
  if event.button != 0 or @grip is not none or not deck.can_throw { return }
  hold = hold_of(event) else return
  @grip = Grip { pointer: event.id, hold, start: Spot { x: event.x, y: event.y } }

  // A finger may yet turn out to be scrolling or zooming.
  if hold == :mouse { move(event) }
}

// It's none for a finger that isn't the first on the screen.
fn hold_of(event: PointerEvent) -> Hold? {
  if not event.touch { return :mouse }
  finger = try browser.event_of(event.handle)?.as<browser.PointerEvent>()
  if not finger.is_primary { return none }
  if finger.target?.as<Element>()?.id == "handle" { :handle } else { :tap }
}

pub fn move(event: PointerEvent) {
  held = @grip else return
  if event.id != held.pointer { return }
  has_moved = (event.x - held.start.x).hypot(event.y - held.start.y) >= shortest_drag
  if held.hold == :tap {
    if has_moved { cancel() }
    return
  }

  frame = Frame { width: event.width, height: event.height }
  is_in_water = 0.0 <= event.x <= frame.width and frame.surface() < event.y <= frame.height
  @grip = Grip { ..held, is_drag: held.is_drag or has_moved, is_in_water }
  aim_at(event)
}

fn aim_at(event: PointerEvent) {
  frame = Frame { width: event.width, height: event.height }

  // The splash goes in steps of 10 meters, as its slider does.
  deck.set_splash(10 * (frame.meters_at(event.x) / 10.0).round().to_int_clamped(-1000, 1000))
  force = frame.depth_at(event.y) / arrow_meters
  deck.set_force(force.round().to_int_clamped(least_force, most_force))
}

pub fn release(event: PointerEvent) {
  if @grip?.pointer != event.id { return }
  if event.touch and not @is_dragging { aim_at(event) }
  if @will_throw { game.throw_pod() }
  cancel()
}

pub fn cancel() { @grip = none }

// A second finger ends a drag or a tap, wherever on the page it lands.
fn notice_finger(event: browser.PointerEvent) {
  if event.pointer_type != "touch" { return }
  @has_touch_screen = true
  if not event.is_primary and @grip?.hold != :mouse { cancel() }
}

task watch_for_fingers {
  window.on_pointerdown(event => notice_finger(event), capture: true)
}

// A button that's let go while another window or a menu has the focus may never be reported.
task cancel_on_interruption {
  loop {
    await Window.wait_for(["blur", "contextmenu"])
    cancel()
  }
}

// A drag is for the pod that was on deck when it began, which a key may throw or sail away from.
task cancel_on_change {
  restart on game.voyage

  cancel()
}
