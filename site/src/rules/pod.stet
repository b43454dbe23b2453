// A pod of food, and whether it rises or sinks at each depth.
import ./sea { Depth, Sea, seabed }

const shell_grams = 950
const shell_milliliters = 1000
const piece_grams = 80
pub const most_pieces = 5
pub const most_air = 400

// Air shrinks by Boyle's law. A real pocket is halved at 10 meters, which leaves no room to play.
const halving_depth = 300

pub type Pieces = Int where 0 <= it <= most_pieces

// In milliliters, as measured on deck.
pub type Air = Int where 0 <= it <= most_air

pub data Pod { ballast: Pieces, air: Air }

pub fn Pod.grams(self) -> Int { shell_grams + @ballast * piece_grams }

// The size of the air pocket, in microliters.
pub fn Pod.squeezed_air(self, depth: Depth) -> Int {
  claim 0 <= result <= @air * 1000

  // Volume times pressure stays as it was on deck, to within a microliter.
  spec pressure = halving_depth + depth
  claim result * pressure <= @air * 1000 * halving_depth < (result + 1) * pressure

  @air * 1000 * halving_depth / (halving_depth + depth)
}

pub proof fn air_shrinks_with_depth(pod: Pod, upper: Depth, lower: Depth) {
  require upper < lower and pod.air > 0
  claim pod.squeezed_air(lower) <= pod.squeezed_air(upper)
  claim pod.squeezed_air(lower) < pod.air * 1000
}

// The weight of the water that the pod pushes aside, in milligrams.
pub fn Pod.displaced(self, sea: Sea, depth: Depth) -> Int {
  claim 1_000_000 <= result <= 1_820_000

  // That's a liter for the shell, and the squeezed air, at the density of the water around them.
  spec exact = sea.density_at(depth) * (1_000_000 + @squeezed_air(depth))
  claim result * 1_000_000 <= exact < (result + 1) * 1_000_000

  microliters = shell_milliliters * 1000 + @squeezed_air(depth)
  sea.density_at(depth) * microliters / 1_000_000
}

// The upward push on the pod, in milligrams. It's negative where the pod sinks.
pub fn Pod.lift(self, sea: Sea, depth: Depth) -> Int {
  // The shell weighs 950 g, and each piece of ballast 80 g.
  claim result == @displaced(sea, depth) - (950 + 80 * @ballast) * 1000

  @displaced(sea, depth) - @grams() * 1000
}

// The two controls never work backward.
pub proof fn ballast_sinks_and_air_lifts(sea: Sea, less: Pod, more: Pod, depth: Depth) {
  claim if less.air == more.air and less.ballast < more.ballast {
    more.lift(sea, depth) < less.lift(sea, depth)
  }

  claim if less.ballast == more.ballast and less.air < more.air {
    more.lift(sea, depth) >= less.lift(sea, depth)
  }
}

// The depths that suit the pod, from the top down. It sinks just above each, and not at it.
pub fn Pod.resting_depths(self, sea: Sea) -> List<Depth> {
  claim every depth in 1..=seabed {
    result.has(depth) == (@lift(sea, depth - 1) < 0 and @lift(sea, depth) >= 0)
  }

  claim every index in 1..result.size { result[index - 1] < result[index] }
  claim not result.has(0)

  var depths = List<Depth>()
  for depth in 1..=seabed {
    if @lift(sea, depth - 1) < 0 and @lift(sea, depth) >= 0 { depths.push(depth) }
  }

  depths
}

// The first depth from which no water, all the way down, can hold the pod up. It's 0 for a pod
// that's too heavy from the start, and none for one that could rise from the seabed.
pub fn Pod.point_of_no_return(self, sea: Sea) -> Depth? {
  claim (result is none) == (@lift(sea, seabed) >= 0)
  claim if result is some(point) {
    (point == 0 or @lift(sea, point - 1) >= 0)
      and every depth in point..=seabed { @lift(sea, depth) < 0 }
  }

  if @lift(sea, seabed) >= 0 { return none }
  for depth in reverse 0..seabed {
    if @lift(sea, depth) >= 0 { return depth + 1 }
  }

  0
}

// What a pod will do in a sea, however it's thrown.
pub data Forecast { pod: Pod, resting_depths: List<Depth>, no_return: Depth? }

pub fn Pod.forecast(self, sea: Sea) -> Forecast {
  claim result.pod == self and result.resting_depths == @resting_depths(sea)
  claim result.no_return == @point_of_no_return(sea)

  Forecast { pod: self, resting_depths: @resting_depths(sea), no_return: @point_of_no_return(sea) }
}
