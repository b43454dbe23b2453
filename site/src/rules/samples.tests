// Seas, pods and setups that several files' tests share.
import ./chart { Chart }
import ./pod { Pod }
import ./sea { Layer, Sea }
import ./setup { Setup }

pub fn two_layers() -> Sea {
  Sea {
    layers: [
      Layer { top: 0, density: 1020, current: 10 },
      Layer { top: 200, density: 1080, current: -20 },
    ],
  }
}

pub fn three_layers() -> Sea {
  Sea {
    layers: [
      Layer { top: 0, density: 1020, current: 10 },
      Layer { top: 180, density: 1070, current: -15 },
      Layer { top: 420, density: 1130, current: 20 },
    ],
  }
}

// It suits 240 m in `two_layers`. A force of 15 floats it, 40 settles it and 70 sinks it.
pub const balanced = Pod { ballast: 3, air: 240 }

// The start of a night, when every animal is waiting.
pub fn setup_on(chart: Chart, pod: Pod) -> Setup {
  Setup { sea: chart.sea, boat: chart.boat, waiting: chart.animals, pod }
}
