// Aiming and throwing on the sea, with a mouse or a finger. Whatever else fingers do there is left
// to the browser, which scrolls and zooms.
import browser
import ./deck
import ./game
import ./paint/arrow
import ./paint/frame { Frame, Spot }
import ./rules/plunge { least_force, most_force }
import ./rules/setup { splash_step }

// A press that moves fewer pixels than this only aims, so that a stray click doesn't cost a pod.
const shortest_drag = 12.0

// A drag begins once its press has moved far enough, and throws if it's then let go in the water.
type Drag = not_begun | in_water | out_of_water

type Gesture =
  // A mouse drags from anywhere, and aims from the moment that it's pressed.
  | mouse(Drag)
  // A finger drags only from the handle. It aims once it moves or lifts, since until then it may be
  // half of a pinch.
  | handle(Drag)
  // A finger anywhere else aims as it lifts, unless it has moved far enough to be a swipe.
  | tap

data Grip { pointer: Int, start: Spot, gesture: Gesture }

var grip: Grip? = none

// Some browsers don't own to a touch screen, so a finger is taken as proof of one.
pub var has_touch_screen = Window.matches_media("(any-pointer: coarse)")

// Nobody is ever left aiming a pod that can't be thrown.
tested claim @grip is none or deck.can_throw

live drag: Drag = match @grip?.gesture {
  some(:mouse(it) | :handle(it)) => it
  some(:tap) | none => :not_begun
}

pub live is_dragging = @drag != :not_begun
pub live will_throw = @drag == :in_water

pub fn press(event: PointerEvent) {
  if event.button != 0 or @grip is not none or not deck.can_throw { return }
  gesture = gesture_begun_by(event) else return
  @grip = Grip { pointer: event.id, start: Spot { x: event.x, y: event.y }, gesture }
  if gesture is :mouse(_) { aim_at(event) }
}

// It's none for a finger that isn't the first on the screen.
fn gesture_begun_by(event: PointerEvent) -> Gesture? {
  if not event.touch { return :mouse(:not_begun) }
  finger = try browser.event_of(event.handle)?.as<browser.PointerEvent>()
  if not finger.is_primary { return none }
  if finger.target?.as<Element>()?.id == "handle" { :handle(:not_begun) } else { :tap }
}

pub fn move(event: PointerEvent) {
  held = grip_of(event) else return
  has_moved = (event.x - held.start.x).hypot(event.y - held.start.y) >= shortest_drag
  match held.gesture {
    :mouse(so_far) => @grip = Grip { ..held, gesture: :mouse(follow(so_far, event, has_moved)) }
    :handle(so_far) => @grip = Grip { ..held, gesture: :handle(follow(so_far, event, has_moved)) }
    :tap => if has_moved { cancel() }
  }
}

// Aims at the pointer, and gives what has become of its drag.
fn follow(so_far: Drag, event: PointerEvent, has_moved: Bool) -> Drag {
  aim_at(event)
  if so_far == :not_begun and not has_moved { return :not_begun }
  frame = frame_of(event)
  is_in_water = 0.0 <= event.x <= frame.width and frame.surface() < event.y <= frame.height
  if is_in_water { :in_water } else { :out_of_water }
}

pub fn release(event: PointerEvent) {
  held = grip_of(event) else return
  cancel()
  match held.gesture {
    :mouse(:in_water) | :handle(:in_water) => game.throw_pod()
    :tap | :handle(:not_begun) => aim_at(event)
    :mouse(:not_begun | :out_of_water) | :handle(:out_of_water) => return
  }
}

// Only the pointer that began a gesture can move it on or finish it.
fn grip_of(event: PointerEvent) -> Grip? {
  if @grip?.pointer == event.id { @grip } else { none }
}

fn frame_of(event: PointerEvent) -> Frame { Frame { width: event.width, height: event.height } }

// The splash goes in its slider's steps, since hints only count the sliders' throws.
fn aim_at(event: PointerEvent) {
  frame = frame_of(event)
  steps = frame.meters_at(event.x) / F64(splash_step)
  deck.set_splash(splash_step * steps.round().to_int_clamped(-1000, 1000))
  force = frame.depth_at(event.y) / arrow.meters_per_force
  deck.set_force(force.round().to_int_clamped(least_force, most_force))
}

pub fn cancel() { @grip = none }

// A second finger ends a drag or a tap, wherever on the page it lands.
fn notice_finger(event: browser.PointerEvent) {
  if event.pointer_type != "touch" { return }
  @has_touch_screen = true
  if not event.is_primary and @grip?.gesture is not some(:mouse(_)) { cancel() }
}

task watch_for_fingers {
  window.on_pointerdown(event => notice_finger(event), capture: true)
}

// A button that's let go while another window or a menu has the focus may never be reported.
task cancel_on_interruption {
  loop {
    await Window.wait_for(["blur", "contextmenu"])
    cancel()
  }
}

// A drag is for the pod that was on deck when it began, which a key may throw or sail away from.
task cancel_on_change {
  restart on game.voyage

  cancel()
}
