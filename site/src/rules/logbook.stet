// The best result of each night, which is kept between visits.
import json { Json }

pub const most_stars = 3

pub type Stars = Int where 0 <= it <= most_stars

// Each slip costs a star, but a night that's won always earns one.
pub fn stars_for(slips: Size) -> Stars {
  claim result >= 1 and (result == most_stars) == (slips == 0)
  claim result == if slips <= 2 { 3 - slips } else { 1 }

  max(most_stars - slips, 1)
}

pub data Logbook { best: List<Stars> = [] }
Logbook is Json

pub fn Logbook.stars(self, night: Int) -> Stars { @best.get(night) else 0 }

pub fn Logbook.record(edit self, night: Size, stars: Stars) {
  // A worse result never replaces a better one, and no other night changes.
  claim @stars(night) == max(stars, old @stars(night))
  claim every other: Int { other == night or @stars(other) == old @stars(other) }

  if night >= @best.size { @best.grow_by(night + 1 - @best.size, 0) }
  @best[night] = max(@best[night], stars)
}

// Where to pick up: the first of the nights that hasn't been won, or else the first of all.
pub fn Logbook.next_night(self, nights: Size) -> Int {
  claim nights == 0 or 0 <= result < nights
  claim result == (range_list(0, nights).first_where(night => @stars(night) == 0) else 0)

  for night in 0..nights {
    if @stars(night) == 0 { return night }
  }

  0
}

expect [0, 1, 2, 3].map(slips => stars_for(slips)) == [3, 2, 1, 1]

expect Logbook { best: [3, 0, 1] }.next_night(3) == 1
  and Logbook { best: [1, 2] }.next_night(2) == 0
