// Everything that's fixed about one night's work.
import ./animal { Animal }
import ./plunge { Throw }
import ./pod { Pod }
import ./sea { Across, Sea, sea_width }

// The crew can throw a pod this many meters to either side.
pub const throwing_range = 200

// The boat keeps far enough from the edges for every throw to land in view.
pub type Mooring = Int where throwing_range <= it <= sea_width - throwing_range

pub data Plan { pod: Pod, throw: Throw }

pub data Chart {
  title: Text,
  briefing: Text,
  sea: Sea,
  boat: Mooring,
  animals: List<Animal>,
  pods: Size,
  ballast: Size,
  // A way to feed each guest, in the order that they're listed.
  advice: List<Plan> = [],
}

pub fn Chart.guests(self) -> List<Animal> { @animals.filter(animal => animal.is_guest()) }

// The place nearest to `x` that a throw can reach.
pub fn Chart.within_range(self, x: Int) -> Across {
  claim (result - @boat).abs() <= throwing_range
  claim if (x - @boat).abs() <= throwing_range { result == x }

  x.clamp(@boat - throwing_range, @boat + throwing_range)
}
