// How a link names a sea of open water.

const most_digits = 9
pub const sea_count = 1_000_000_000

// A sea's number. The boat only goes to a sea that has one, so a link can name any that it's in.
pub type Seed = Int where 0 <= it < sea_count

pub fn link_to(page: Str, seed: Seed) -> Text {
  claim result.starts_with("{page}?sea=") and read_seed(result[page.size + 5..]) == seed

  "{page}?sea={seed}"
}

expect link_to("https://example.com/games/supper/", 7) == "https://example.com/games/supper/?sea=7"

// What a link has as its `sea`.
pub fn read_seed(text: Str) -> Seed? {
  claim (result is not none) == (1 <= text.size <= 9 and text.bytes.all(c => c is '0'..='9'))
  claim if result is some(seed) { seed == value_of_digits(text.bytes, 10) }

  if text.size > most_digits { return none }
  Seed.of(try text.parse_digits(10))
}

expect ["0", "7", "007", "000000010", "999999999"].map(text => read_seed(text) else -1)
  == [0, 7, 7, 10, 999_999_999]

expect ["", "-7", "+7", "-0", " 7", "7\n", "7.0", "7e1", "0x7", "1_0", "1,000", "٧", "７"].all(
  text => read_seed(text) is none
)

expect read_seed("1000000000") is none and read_seed("0000000007") is none
