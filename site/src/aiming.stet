// Aiming with a pointer. The arrow's tip follows it, and letting go of a drag throws the pod.
import ./game
import ./paint/frame { Frame, Spot }
import ./paint/pods { arrow_meters }
import ./rules/plunge { least_force, most_force }

// A press that moves fewer pixels than this only aims, so that a stray click doesn't cost a pod.
const shortest_drag = 12.0

data Grip { pointer: Int, start: Spot, is_drag: Bool = false, is_in_water: Bool = false }

var grip: Grip? = none

// Nobody is ever left aiming a pod that can't be thrown.
tested claim @grip is none or game.can_throw

pub live is_dragging = @grip?.is_drag else false
pub live will_throw = @grip is some(held) and held.is_drag and held.is_in_water

pub fn press(event: PointerEvent) {
  if event.button != 0 or @grip is not none or not game.can_throw { return }
  @grip = Grip { pointer: event.id, start: Spot { x: event.x, y: event.y } }
  move(event)
}

pub fn move(event: PointerEvent) {
  held = @grip else return
  if event.id != held.pointer { return }
  frame = Frame { width: event.width, height: event.height }
  distance = (event.x - held.start.x).hypot(event.y - held.start.y)
  is_in_water = 0.0 <= event.x <= frame.width and frame.surface() < event.y <= frame.height
  @grip = Grip { ..held, is_drag: held.is_drag or distance >= shortest_drag, is_in_water }

  // The splash goes in steps of 10 meters, as its slider does.
  game.set_splash(10 * (frame.meters_at(event.x) / 10.0).round().to_int_clamped(-1000, 1000))
  force = frame.depth_at(event.y) / arrow_meters
  game.set_force(force.round().to_int_clamped(least_force, most_force))
}

pub fn release(event: PointerEvent) {
  if @grip?.pointer != event.id { return }
  if @will_throw { game.throw_pod() }
  cancel()
}

pub fn cancel() { @grip = none }

// A button that's let go while another window or a menu has the focus may never be reported.
task cancel_on_interruption {
  loop {
    await Window.wait_for(["blur", "contextmenu"])
    cancel()
  }
}

// A drag is for the pod that was on deck when it began, which a key may throw or sail away from.
task cancel_on_change {
  restart on game.voyage

  cancel()
}
