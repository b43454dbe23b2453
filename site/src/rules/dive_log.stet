// The latest finished dives at one place, each with what it takes to show it again.
import ./animal { Animal }
import ./dive { Dive }
import ./hint { Hint }

const rows_kept = 12

// `waiting` is who was still hungry at the throw. A pod that fed a guest has no hint.
pub data Entry { number: Int, dive: Dive, waiting: List<Animal>, hint: Hint? }

// A guest waits until the tick at which it eats.
pub fn Entry.waiting_at(self, tick: Int) -> List<Animal> {
  claim every animal: Animal {
    has_eaten = tick >= @dive.last_tick() and @dive.guest() == animal
    result.has(animal) == (@waiting.has(animal) and not has_eaten)
  }

  diner = if tick < @dive.last_tick() { none } else { @dive.guest() }
  @waiting.filter(animal => animal != diner)
}

pub type DiveLog { pub readonly entries: List<Entry> = [], pub readonly total: Size = 0 }
  // It has the latest twelve, newest first, numbered from 1 in the order that they were added.
  claim @entries.size == min(@total, 12)
  claim every row, entry in @entries { entry.number == @total - row }
  // An entry never changes, for as long as it's listed.
  claim every method {
    every entry in @entries { entry.number > old @total or (old @entries).has(entry) }
  }

pub fn DiveLog.new() -> DiveLog {
  claim result.total == 0

  DiveLog {}
}

pub fn DiveLog.add(edit self, dive: Dive, waiting: List<Animal>, hint: Hint?) {
  claim @total == old @total + 1
  claim @entries[0].dive == dive and @entries[0].waiting == waiting and @entries[0].hint == hint
  claim every row in 1..@entries.size { @entries[row] == (old @entries)[row - 1] }

  @total += 1
  @entries.insert(0, Entry { number: @total, dive, waiting, hint })
  @entries.truncate(rows_kept)
}

pub fn DiveLog.entry(self, number: Int) -> read Entry? {
  claim (result is none) == every it in @entries { it.number != number }
  claim if result is some(found) { found.number == number and @entries.has(found) }

  @entries.first_where(it => it.number == number)
}
