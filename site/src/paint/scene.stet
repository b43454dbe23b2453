// What both pictures show.
import ../playback { Playback }
import ../rules/chart { Chart }
import ../rules/dive { Dive }
import ../rules/pod { Forecast }

pub const earlier_dive_color = "rgb(200 225 255 / 0.2)"

pub data Scene {
  chart: read Chart,
  // The last of them is played back, and the others are gray lines.
  dives: [Dive],
  clock: F64,
  // It's for the pod of the last dive.
  forecast: read Forecast?,
}

pub fn Scene.playback(self) -> Playback? { Playback { dive: try @dives.last(), clock: @clock } }

pub fn Scene.earlier_dives(self) -> [Dive] { @dives[..max(@dives.size - 1, 0)] }
