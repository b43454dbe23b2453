// The best result of each night, which is kept between visits.
import json { Json }
import ./station { Stars, Win }

pub type Logbook { best: List<Stars> = [] }
  claim every method {
    every night: Int { @stars(night) >= old @stars(night) }
  }

pub Logbook is Json

pub fn Logbook.new() -> Logbook {
  claim every night: Int { result.stars(night) == 0 }

  Logbook {}
}

pub fn Logbook.stars(self, night: Int) -> Stars { @best.get(night) else 0 }

pub fn Logbook.record(edit self, win: Win) {
  // A worse result never replaces a better one, and no other night changes.
  claim @stars(win.night) == max(win.stars, old @stars(win.night))
  claim every other: Int { other == win.night or @stars(other) == old @stars(other) }

  if win.night >= @best.size { @best.grow_by(win.night + 1 - @best.size, 0) }
  @best[win.night] = max(@best[win.night], win.stars)
}

// Where to pick up: the first of the nights that hasn't been won, or else the first of all.
pub fn Logbook.next_night(self, nights: Size) -> Int {
  claim nights == 0 or 0 <= result < nights
  claim result == (range_list(0, nights).first_where(night => @stars(night) == 0) else 0)

  for night in 0..nights {
    if @stars(night) == 0 { return night }
  }

  0
}

expect Logbook { best: [3, 0, 1] }.next_night(3) == 1
  and Logbook { best: [1, 2] }.next_night(2) == 0
