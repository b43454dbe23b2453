// A dive, as far as it has been shown.
import ./rules/dive { Dive }
import ./rules/plunge { Point, ticks_per_second }

pub type Cue = splash | squeeze | meal | theft

// The pod is in the air for this long before its dive begins, and what became of it is acted out
// for this long afterward.
pub const toss_ticks = 42.0
pub const afterglow_ticks = 150.0

// The clock counts ticks from the splash, so it's negative during the toss.
pub data Playback { dive: read Dive, clock: F64 }

pub fn Playback.tick(self) -> Int { @clock.floor().to_int_clamped(0, @dive.last_tick()) }

pub fn Playback.path(self) -> [Point] { @dive.path[..=@tick()] }

pub fn Playback.point(self) -> Point { @dive.path[@tick()] }

// It's none until the pod has got there, so that nothing gives the ending away.
pub fn Playback.doomed_at(self) -> Int? {
  if @dive.doomed_at is some(tick) and F64(tick) <= @clock { tick } else { none }
}

// Where the pod lies, once it has sunk to the seabed.
pub fn Playback.sunk_at(self) -> Point? {
  if @dive.ending == :lost(:sank) and @tick() == @dive.last_tick() { @point() } else { none }
}

// It's negative before the tick.
pub fn Playback.seconds_since(self, tick: Int) -> F64 {
  (@clock - F64(tick)) / F64(ticks_per_second)
}

// The sounds of what has happened since the clock read `earlier`.
pub fn Playback.cues_since(self, earlier: F64) -> List<Cue> {
  var cues: List<(Int, Cue)> = [(0, :splash)]
  if @dive.doomed_at is some(tick) { cues.push((tick, :squeeze)) }
  if @dive.ending is :eaten(diner) {
    cues.push((@dive.last_tick(), if diner.is_guest() { :meal } else { :theft }))
  }

  cues.filter(((tick, _)) => earlier < F64(tick) <= @clock).map(((_, cue)) => cue)
}
