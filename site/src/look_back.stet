// Which logged dive is being looked at, and at which tick. It's apart from the game's own state,
// which nothing in this file can write, and from the clock that plays the sounds.
import ./game

pub var number: Int? = none
pub var tick = 0

pub live is_on = @number is not none
pub live entry = if @number is some(number) { game.dive_log.entry(number) } else { none }

// Only a dive that's in the log is looked at, at one of its ticks, and with no pod in the water.
tested claim @number is none
  or (@entry is some(shown) and 0 <= @tick <= shown.dive.last_tick() and not game.is_diving)

// Returns false while a pod is in the water.
pub fn pick(number: Int) -> Bool {
  if game.is_diving { return false }
  @number = number
  @tick = @entry?.dive.last_tick() else panic("only a row of the log can be picked")
  true
}

pub fn slide_to(tick: Int) { @tick = tick }

pub fn end() { @number = none }
