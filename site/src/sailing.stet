// Which night or sea the boat goes to, and which sea the browser keeps.
//
// - The page opens on its link's sea, or else on the first night that hasn't been won.
// - A link's sea is kept if none is kept yet. If another one is, the boat is only visiting.
// - The compass goes to the kept sea, and finds one if there's none. In open water it does nothing,
//   except during a visit.
// - Only "Find a new sea" replaces a kept sea.
import storage
import ./address
import ./best_stars
import ./game
import ./rules/link { Seed, read_seed, sea_count }
import ./rules/station { Station }

// The latest sea that any tab made, or else the first from a link. A seed always makes the same
// sea.
live kept_seed = storage.slot<Int?>("sea", none)

// What the page's address had as its `sea`, until the boat sails.
var asked_for = address.read_sea()
live linked_seed = read_seed(@asked_for else "")
pub var tells_of_bad_link = @asked_for is not none and @linked_seed is none

// Whether the boat is still in a link's sea, which wasn't the kept one as the link opened.
var is_visiting = false

// Where the boat is as the page opens.
pub fn first_station() -> Station {
  match @linked_seed {
    some(seed) => Station.in_open_water(seed)
    none => Station.on_night(best_stars.next_night())
  }
}

task follow_link {
  seed = @linked_seed else return
  kept = read_kept_seed() else return keep_linked_sea(seed)
  @is_visiting = kept != seed
}

pub fn to_night(night: Size) {
  if night != game.night { sail(Station.on_night(night)) }
}

pub fn to_open_water() {
  if game.night is none and not @is_visiting { return }
  seed = read_kept_seed() else return find_first_sea()
  sail(Station.in_open_water(seed))
}

pub view NewSeaButton(...button) {
  // The briefing and the closing card both show it, and each gives it a class.
  <button on.click={find_new_sea()} ...>"Find a new sea"</button>
}

// These two are for when no sea is kept. They have names of their own so that claims can say so,
// and those are in app.stet, since a claim about the whole page can't go anywhere else.
fn find_first_sea() { find_new_sea() }
fn keep_linked_sea(seed: Seed) { @kept_seed.set(seed) }

fn find_new_sea() {
  seed = Random.below(sea_count)
  @kept_seed.set(seed)
  sail(Station.in_open_water(seed))
}

// A tab that has been asleep may not have heard of another's new sea.
fn read_kept_seed() -> Seed? {
  claim match @kept_seed.value {
    some(number) if 0 <= number < sea_count => result == number
    else => result is none
  }

  @kept_seed.read_again()
  Seed.of(try @kept_seed.value)
}

// Going anywhere leaves the link behind, whether it was good or bad.
fn sail(station: Station) {
  game.arrive(station)
  @is_visiting = false
  dismiss_bad_link()
  if @asked_for.take() is not none { address.remove_sea() }
}

pub fn dismiss_bad_link() { @tells_of_bad_link = false }
