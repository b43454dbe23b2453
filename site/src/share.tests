import test_tabs { BrowserTab, becomes_true, css, wait }
import ./helpers {
  click_compass, is_diving, is_in_sight, is_looking_back, load, load_and_aim, log_numbers,
  open_link, open_night, pick_row, play, report, sea, stores, win_sea_seven,
}

with test_tabs

const button = "Copy a link to this sea"

type RefusingCopier {}

RefusingCopier is Copier {
  fn write(self, _text: Str) -> Copier.write { :refused }
}

// The path and query of a link, which has to be a whole address.
fn after_host(link: Str) -> Text {
  link.strip_prefix("https://page.test") else panic("{link} isn't a whole address")
}

fn copy_link(tab: BrowserTab) -> Text {
  tab.click(button)
  expect tab.is_visible("Link copied.") and not tab.is_visible(css("#link"))
  after_host(tab.copied() else "")
}

test "the link has the sea's number as its only query, and the address stays as it was" {
  (opened, copied) = each(
    ("/?from=mail&sea=007#top", "/?sea=7"),
    ("/?sea=000", "/?sea=0"),
    ("/index.html?sea=999999999", "/index.html?sea=999999999"),
  )
  tab = open_link(opened)
  expect not tab.is_visible("Link copied.")
  expect copy_link(tab) == copied and tab.address() == opened
}

test "copying leaves a dive alone, and a reload starts the sea afresh" {
  tab = open_link("/?sea=7")
  whole = sea(tab)
  load(tab, 4, 250, 140, 34)
  tab.click("Throw the pod")
  wait(2s)
  expect copy_link(tab) == "/?sea=7" and is_diving(tab)
  expect becomes_true(25s, () => not is_diving(tab))
  expect report(tab) == "The gulper eel ate it at 678 m." and stores(tab) == ["4 left", "11 left"]
  expect sea(tab) != whole
  tab.reload()
  expect sea(tab) == whole and stores(tab) == ["5 left", "15 left"] and log_numbers(tab) == ""
}

test "copying leaves the deck, looking back and what's saved alone" {
  tab = open_link("/?sea=7")
  play(tab, 0, 400, 30, 10)
  pick_row(tab, 1)
  tab.store(:local, "sea", "8")
  before = (load_and_aim(tab), report(tab), tab.value("Time"))
  expect copy_link(tab) == "/?sea=7" and is_looking_back(tab)
  expect (load_and_aim(tab), report(tab), tab.value("Time")) == before
    and tab.stored(:local, "sea") == "8"
}

test "a link is still offered once the night is won or lost" {
  set_time_limit(120s)
  tab = open_link("/?sea=7")
  if each(true, false) {
    win_sea_seven(tab)
  } else {
    for _ in 0..5 { play(tab, 0, 400, 0, 10) }
    expect tab.is_visible("Out of pods")
  }

  expect copy_link(tab) == "/?sea=7"
}

test "no numbered night offers a link" {
  tab = open_link("/?sea=7")
  expect tab.is_visible(button)
  for night in 1..=8 {
    tab.click("Night {night}")
    expect not tab.is_visible(button)
  }
}

test "a friend gets the sea that this tab is in, whatever another tab has found since" {
  (tab, other) = (open_night(1), open_night(1))
  click_compass(tab)
  first = copy_link(tab)
  tab.click("Find a new sea")
  expect not tab.is_visible("Link copied.")
  click_compass(other)
  other.click("Find a new sea")
  link = copy_link(tab)
  expect link != first and link != copy_link(other)

  friend = open_link(link, browser: "friend")
  expect sea(friend) == sea(tab) and stores(friend) == stores(tab)
  expect friend.texts(css("#forecast")) == tab.texts(css("#forecast"))
  expect friend.stored(:local, "sea") == link.strip_prefix("/?sea=")
}

test "a browser that won't copy shows the link, until the boat sails"
    with Copier = RefusingCopier {} {
  tab = open_link("/?from=mail&sea=007")
  tab.click(button)
  expect after_host(tab.texts(css("#link")).join("")) == "/?sea=7"
  expect not tab.is_visible("Link copied.") and tab.copied() is none
  tab.click("Find a new sea")
  expect not tab.is_visible(css("#link"))
}

// Copies, and checks that nothing moved the sea, and that nothing lies over anything else.
fn check_layout(tab: BrowserTab, answer: Str, width: Int, height: Int) {
  tab.resize(width, height)
  place = tab.bounding_box(css("#sea"))
  tab.click(button)
  expect tab.bounding_box(css("#sea")) == place and not tab.overflows_horizontally(css("html"))
  expect is_in_sight(tab, button, width, height) and is_in_sight(tab, answer, width, height)
  others = tab.bounding_boxes(css(".game :is(button, input, canvas, h2, dl, .briefing > p)"))
  expect others.count(it => it.overlaps(tab.bounding_box(button))) == 1
  expect others.all(it => not it.overlaps(tab.bounding_box(answer)))
  expect not tab.bounding_box(css(".bench")).overlaps(tab.bounding_box(answer))
}

const windows = [(1366, 768), (390, 800), (844, 390), (320, 640), (667, 375)]

test "the button and its message cover nothing, and nothing jumps" {
  set_time_limit(120s)
  (width, height) = windows[each(0..windows.size)]
  tab = open_link("/?sea=7")
  tab.resize(width, height)
  stores_place = tab.bounding_box(css(".stores"))
  check_layout(tab, css(".copied"), width, height)
  expect tab.bounding_box(css(".stores")) == stores_place
}

test "a link to copy by hand is shown whole, covers nothing, and doesn't move the sea"
    with Copier = RefusingCopier {} {
  set_time_limit(120s)
  (width, height) = windows[each(0..windows.size)]
  tab = open_link("{each("/", "/games/supper-for-the-oarfish/latest/")}?sea=999999999")
  check_layout(tab, css("#link"), width, height)
  throw = tab.bounding_box("Throw the pod")
  expect height < 390 or tab.bounding_boxes(css(".controls")).all(box => not box.overlaps(throw))
}
