// How a thrown pod moves. It's all whole numbers, so a throw does the same thing every time.
import ./pod { Pod }
import ./sea { Across, Depth, Sea, sea_width, seabed }

pub const ticks_per_second = 60

// The food dissolves after this long in the water.
const longest_dive = 25 * ticks_per_second

// A Point is in millimeters, and speeds are in millimeters a second.
pub const per_meter = 1000

// The sea's own gravity would take an hour over a dive.
const gravity = 4200 * per_meter

// Drag takes 1 / 86 of a slow pod's speed at each tick, and twice that at `doubled_drag_speed`.
const drag_ticks = 86
const doubled_drag_speed = 455 * per_meter

// A pod takes about this many ticks to pick up a new current.
const drift_ticks = 20

// A throw's force is a percentage, and each point is 10 meters a second at the splash.
pub const least_force = 10
pub const most_force = 100
pub type Force = Int where least_force <= it <= most_force

pub data Throw { splash: Across, force: Force }

pub data Point { x: Int, y: Int } where 0 <= y <= seabed * per_meter

pub fn Point.depth(self) -> Depth {
  claim result * 1000 <= @y < (result + 1) * 1000

  @y / per_meter
}

pub fn Point.is_in_view(self) -> Bool { 0 <= @x <= sea_width * per_meter }

// Both speeds are signed: `sinking` is negative on the way up.
data Motion { at: Point, drifting: Int, sinking: Int }

fn dragged(speed: Int) -> Int {
  claim if speed >= 0 { 0 <= result <= speed } else { speed <= result <= 0 }

  free = drag_ticks * doubled_drag_speed
  speed * free / (free + doubled_drag_speed + speed.abs())
}

// The speed that the pod gains in a tick. It's rounded away from zero, so no imbalance is too small
// to push the pod.
fn gain(sea: Sea, pod: Pod, depth: Depth) -> Int {
  claim (result > 0) == (pod.grams() * 1000 > pod.displaced(sea, depth))
  claim (result < 0) == (pod.grams() * 1000 < pod.displaced(sea, depth))

  lift = pod.lift(sea, depth)
  size = (lift.abs() * (gravity / ticks_per_second)).ceil_div(pod.grams() * 1000)
  if lift > 0 { -size } else { size }
}

fn Motion.after_tick(self, sea: Sea, pod: Pod) -> Motion {
  // Apart from drag, the pod is pulled down just when it outweighs the water that it displaces.
  spec lift = pod.lift(sea, @at.depth())
  spec coasted = if @at.depth() == seabed { 0 } else { dragged(@sinking) }
  claim (result.sinking > coasted) == (lift < 0) and (result.sinking < coasted) == (lift > 0)
  claim if result.sinking >= 0 { result.at.y >= @at.y } else { result.at.y <= @at.y }

  // The seabed never holds a pod that has lift.
  claim if @at.depth() == seabed and lift > 0 { result.at.depth() < seabed }

  // It picks up a twentieth of what it lacks of the current at its depth, but for rounding.
  spec lacking = sea.current_at(@at.depth()) * 1000 - @drifting
  claim ((result.drifting - @drifting) * 20 - lacking).abs() < 20

  // It moves by its new speeds, to within a millimeter, unless the surface or the seabed stops it.
  claim ((result.at.x - @at.x) * ticks_per_second - result.drifting).abs() < ticks_per_second
  spec unstopped = @at.y * ticks_per_second + result.sinking
  spec stopped = max(0, min(unstopped, seabed * 1000 * ticks_per_second))
  claim (result.at.y * ticks_per_second - stopped).abs() < ticks_per_second

  depth = @at.depth()
  drifting = @drifting + (sea.current_at(depth) * per_meter - @drifting) / drift_ticks

  // The seabed stops a pod dead, but one that still has lift comes back up.
  coasting = if depth == seabed { 0 } else { dragged(@sinking) }
  sinking = coasting + gain(sea, pod, depth)

  // A slow start from the seabed mustn't round to nothing, or the pod would be stopped again.
  fall = if depth == seabed {
    sinking.floor_div(ticks_per_second)
  } else {
    sinking / ticks_per_second
  }

  at = Point {
    x: @at.x + drifting / ticks_per_second,
    y: (@at.y + fall).clamp(0, seabed * per_meter),
  }

  Motion { at, drifting, sinking }
}

// The ways that a dive ends if nothing eats the pod.
pub type Loss = surfaced | sank | swept_away | dissolved

fn loss_at(point: Point, sea: Sea, pod: Pod) -> Loss? {
  if point.y == 0 { return :surfaced }
  if point.depth() == seabed and pod.lift(sea, seabed) < 0 { return :sank }
  if not point.is_in_view() { return :swept_away }
  none
}

// The path has the pod's place at each tick, starting with the splash.
pub data Plunge { path: List<Point>, loss: Loss }

// Follows a pod through a sea that has no animals in it.
pub fn plunge(sea: Sea, pod: Pod, throw: Throw) -> Plunge {
  claim 1 <= result.path.size <= longest_dive + 1

  // The path starts at the splash, and each step is one tick of this pod in this sea.
  claim every tick, point in result.path { point == motion_after(tick, sea, pod, throw).at }

  // The dive goes on until the pod is lost, and no longer, and the loss is the one that it met.
  spec last_tick = result.path.size - 1
  claim last_tick >= 1 and every tick in 1..last_tick { is_in_play(result.path[tick], sea, pod) }
  spec end = result.path[last_tick]
  claim (result.loss == :surfaced) == (end.y == 0)
  claim (result.loss == :sank) == has_sunk(end, sea, pod)
  claim (result.loss == :swept_away)
    == (is_out_of_sight(end) and end.y > 0 and not has_sunk(end, sea, pod))
  claim (result.loss == :dissolved) == is_in_play(end, sea, pod)

  // The food lasts for 25 seconds.
  claim last_tick <= 25 * ticks_per_second
  claim if result.loss == :dissolved { last_tick == 25 * ticks_per_second }

  // Once a pod has reached its point of no return, it never rises again.
  claim if pod.point_of_no_return(sea) is some(point) { never_rises_from(result.path, point) }

  // A pod is only said to have sunk if it did pass that point.
  claim if result.loss == :sank {
    pod.point_of_no_return(sea) is not none and result.path[result.path.size - 1].depth() == seabed
  }

  start = Point { x: throw.splash * per_meter, y: 0 }
  var motion = Motion { at: start, drifting: 0, sinking: throw.force * 10 * per_meter }
  var path: List<Point> = [start]
  for ticks in 0..longest_dive {
    invariant path.size == ticks + 1 and motion == motion_after(ticks, sea, pod, throw)
    invariant every tick, point in path { point == motion_after(tick, sea, pod, throw).at }

    // The only way past the point of no return is downward, and nothing below it pushes back.
    invariant path.last() == motion.at
    invariant if pod.point_of_no_return(sea) is some(point) {
      never_rises_from(path, point) and (motion.at.depth() < point or motion.sinking >= 0)
    }

    motion = motion.after_tick(sea, pod)
    path.push(motion.at)
    if loss_at(motion.at, sea, pod) is some(loss) { return Plunge { path, loss } }
  }

  Plunge { path, loss: :dissolved }
}

// Where a pod would be at each tick, measured from its splash, if the sea had no sides. Currents
// depend on depth alone, so one course stands for every splash at this force.
pub fn course(sea: Sea, pod: Pod, force: Force) -> List<Point> {
  claim every tick, point in result {
    point == motion_after(tick, sea, pod, Throw { splash: 0, force }).at
  }

  claim result.size == longest_dive + 1
    or (result.size > 1 and result.last() is some(end) and (end.y == 0 or has_sunk(end, sea, pod)))

  var motion = Motion { at: Point { x: 0, y: 0 }, drifting: 0, sinking: force * 10 * per_meter }
  var path: List<Point> = [motion.at]
  for ticks in 0..longest_dive {
    spec throw = Throw { splash: 0, force }

    invariant path.size == ticks + 1 and motion == motion_after(ticks, sea, pod, throw)

    // So far, it's the path of a pod that splashed at 0.
    invariant every tick, point in path { point == motion_after(tick, sea, pod, throw).at }

    motion = motion.after_tick(sea, pod)
    path.push(motion.at)
    if loss_at(motion.at, sea, pod) is some(:surfaced | :sank) { break }
  }

  path
}

// A point of a course, for a pod that splashed here.
pub fn Point.from(self, splash: Across) -> Point { Point { x: @x + splash * per_meter, y: @y } }

// A pod follows its course for as long as it's in the water.
pub proof fn plunge_follows_its_course(sea: Sea, pod: Pod, throw: Throw) {
  spec path = plunge(sea, pod, throw).path
  spec whole = course(sea, pod, throw.force)
  claim path.size <= whole.size
  claim every tick, point in path { point == whole[tick].from(throw.splash) }

  prove every tick in 0..=longest_dive { is_on_course(tick, sea, pod, throw) } by {
    stays_on_course(tick, sea, pod, throw)
  }
}

spec fn is_shifted(motion: Motion, base: Motion, splash: Across) -> Bool {
  motion.at.x == base.at.x + splash * 1000
    and motion.at.y == base.at.y
    and motion.drifting == base.drifting
    and motion.sinking == base.sinking
}

// These bounds are loose. They're only there to show that a tick's sums can't overflow.
spec fn is_bounded(motion: Motion, ticks: Int) -> Bool {
  motion.at.x.abs() <= 1000 * ticks
    and motion.drifting.abs() <= 60_000
    and motion.sinking.abs() <= 1_000_000 * (ticks + 1)
}

spec fn is_on_course(ticks: Int, sea: Sea, pod: Pod, throw: Throw) -> Bool {
  base = motion_after(ticks, sea, pod, Throw { splash: 0, force: throw.force })
  is_shifted(motion_after(ticks, sea, pod, throw), base, throw.splash) and is_bounded(base, ticks)
}

proof fn stays_on_course(ticks: Int, sea: Sea, pod: Pod, throw: Throw) {
  require 0 <= ticks <= longest_dive
  claim is_on_course(ticks, sea, pod, throw)

  if ticks == 0 { return }
  stays_on_course(ticks - 1, sea, pod, throw)
  motion = motion_after(ticks - 1, sea, pod, throw)
  base = motion_after(ticks - 1, sea, pod, Throw { splash: 0, force: throw.force })
  tick_keeps_the_shift(motion, base, throw.splash, ticks - 1, sea, pod)
}

proof fn tick_keeps_the_shift(
  motion: Motion,
  base: Motion,
  splash: Across,
  ticks: Int,
  sea: Sea,
  pod: Pod,
) {
  require is_shifted(motion, base, splash) and is_bounded(base, ticks) and ticks < longest_dive
  claim motion.after_tick(sea, pod) returns _ and base.after_tick(sea, pod) returns _
  claim is_shifted(motion.after_tick(sea, pod), base.after_tick(sea, pod), splash)
  claim is_bounded(base.after_tick(sea, pod), ticks + 1)
}

pub spec fn never_rises_from(path: [Point], depth: Depth) -> Bool {
  every tick in 1..path.size {
    if path[tick - 1].depth() >= depth { path[tick].y >= path[tick - 1].y }
  }
}

// A pod enters the water straight down, at 10 meters a second for each point of force.
spec fn motion_after(ticks: Int, sea: Sea, pod: Pod, throw: Throw) -> Motion {
  if ticks > 0 {
    return motion_after(ticks - 1, sea, pod, throw).after_tick(sea, pod)
  }

  Motion { at: Point { x: throw.splash * 1000, y: 0 }, drifting: 0, sinking: throw.force * 10_000 }
}

spec fn has_sunk(point: Point, sea: Sea, pod: Pod) -> Bool {
  point.y == seabed * 1000 and pod.lift(sea, seabed) < 0
}

spec fn is_out_of_sight(point: Point) -> Bool { point.x < 0 or point.x > sea_width * 1000 }

spec fn is_in_play(point: Point, sea: Sea, pod: Pod) -> Bool {
  point.y > 0 and not has_sunk(point, sea, pod) and not is_out_of_sight(point)
}
