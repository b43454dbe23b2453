import test_tabs { BrowserTab, css, open_blank_tab, wait }
import ./helpers {
  click_compass, go_to, is_in_sight, is_looking_back, log_numbers, open_link, open_night, pick_row,
  play, play_as_advised, report, sea, sea_in_page, stores, title, win_sea_seven,
}

with test_tabs

const sea_seven =
  "The sea. From 0 m it flows right at 30 m/s. From 250 m it flows right at 11 m/s. "
    + "From 410 m it flows left at 23 m/s. From 640 m it flows left at 21 m/s. "
    + "The gulper eel waits at 667 m, 10 m left. The hatchetfish waits at 443 m, 7 m left. "
    + "The lanternfish waits at 294 m, 125 m left. The Humboldt squid waits at 667 m, 230 m right."

const bad_link = "That link doesn't name a sea."

fn is_fresh_on_sea_seven(tab: BrowserTab) -> Bool {
  title(tab) == "Uncharted water"
    and sea(tab) == sea_seven
    and stores(tab) == ["5 left", "15 left"]
    and log_numbers(tab) == ""
}

test "a link opens its sea, which has hints and a log like any other" {
  tab = open_link("/?sea=7")
  expect is_fresh_on_sea_seven(tab) and tab.value("Splash") == "0"
  play(tab, 2, 65, 0, 91)
  expect report(tab).starts_with("It dissolved")
  expect report(tab).ends_with("Try a splash further left.")
  win_sea_seven(tab)
  expect log_numbers(tab) == "4 3 2 1"
  pick_row(tab, 1)
  expect is_looking_back(tab)
}

test "the skipper helps on a linked sea, and a reload starts it afresh" {
  tab = open_link("/?sea=7")
  play_as_advised(tab)
  expect report(tab).starts_with("The gulper eel ate it")
  tab.reload()
  expect is_fresh_on_sea_seven(tab)
}

test "the least and the greatest numbers name seas" {
  (number, pieces, guest) =
    each(("0", 14, "gulper eel waits at 769 m"), ("999999999", 12, "oarfish waits at 610 m"))
  tab = open_link("/?sea={number}")
  expect stores(tab) == ["5 left", "{pieces} left"] and sea(tab).contains(guest)
}

test "leading zeros and the rest of the address make no difference" {
  query = each("from=mail&sea=007", "sea=000000007&x=%E0%A4%", "sea=7&sea=8", "sea=%37#sea=8")
  expect is_fresh_on_sea_seven(open_link("/?{query}"))
}

test "a link leaves the kept sea and another tab's attempt alone" {
  other = open_night(1)
  click_compass(other)
  other.click("Throw the pod")
  (first, spent) = (sea(other), stores(other))
  expect is_fresh_on_sea_seven(open_link("/?sea=7"))
  expect sea(other) == first and stores(other) == spent
  other.click("Night 2")
  click_compass(other)
  expect sea(other) == first
}

test "from a visit, the compass goes to the kept sea, afresh" {
  set_time_limit(120s)
  tab = open_link("/?sea=0")
  mine = sea(tab)
  go_to(tab, "/?sea=7")
  expect is_fresh_on_sea_seven(tab)
  tab.click("Copy a link to this sea")
  expect (tab.copied() else "").ends_with("/?sea=7")
  play(tab, 4, 250, 140, 34)
  click_compass(tab)
  expect sea(tab) == mine and stores(tab) == ["5 left", "14 left"]
  expect log_numbers(tab) == "" and tab.address() == "/"

  // The visit is over, so the compass does nothing more.
  tab.click("Throw the pod")
  click_compass(tab)
  expect stores(tab) == ["4 left", "12 left"]

  tab.visit("/?sea=7")
  tab.click("Night 2")
  tab.reload()
  click_compass(tab)
  expect sea(tab) == mine

  tab.visit("/?sea=0")
  tab.click("Throw the pod")
  click_compass(tab)
  expect stores(tab) == ["4 left", "12 left"] and tab.address() == "/?sea=0"
}

test "an old link becomes a visit only when it's reloaded, and leaves the newer sea kept" {
  (tab, other) = (open_link("/?sea=7"), open_link("/"))
  click_compass(other)
  expect is_fresh_on_sea_seven(other)
  other.click("Find a new sea")
  click_compass(tab)
  expect is_fresh_on_sea_seven(tab) and tab.address() == "/?sea=7"
  tab.reload()
  expect is_fresh_on_sea_seven(tab)
  click_compass(tab)
  expect sea(tab) == sea(other) and sea(tab) != sea_seven
}

test "finding a new sea during a visit replaces the kept one, and ends the visit" {
  tab = open_link("/?sea=0")
  tab.visit("/?sea=7")
  tab.click("Find a new sea")
  found = sea(tab)
  tab.click("Throw the pod")
  click_compass(tab)
  expect stores(tab)[0] == "4 left" and tab.stored(:local, "sea") != "0"
  tab.reload()
  click_compass(tab)
  expect sea(tab) == found and found != sea_seven
}

test "a link's sea is kept if the kept one can't be read" {
  tab = open_blank_tab()
  tab.store(:local, "sea", each("", "null", "1.5", `{"seed":`, "-7", "1000000000"))
  tab.visit("/?sea=7")
  click_compass(tab)
  expect tab.stored(:local, "sea") == "7" and tab.address() == "/?sea=7"
}

test "with storage full, the compass comes back to a linked sea unless another is kept" {
  kept = each(none, some("0"))
  tab = open_blank_tab()
  tab.store(:local, "sea", kept)
  tab.set_storage_full(true)
  tab.visit("/?sea=7")
  tab.click("Night 2")
  click_compass(tab)
  if kept is none {
    expect is_fresh_on_sea_seven(tab)
  } else {
    expect sea(tab).contains("gulper eel waits at 769 m")
  }
}

test "winning a linked sea changes no stars" {
  tab = open_night(1)
  play(tab, 2, 80, 0, 30)
  go_to(tab, "/?sea=7")
  win_sea_seven(tab)
  expect tab.texts(css(".nights button"))[..8] == ["1 ★★★", "2", "3", "4", "5", "6", "7", "8"]
  expect tab.stored(:local, "logbook") == `{"best":[3]}`
}

test "sailing to a night takes the sea out of the address, and the compass goes back to it" {
  tab = open_link("/?sea=7")
  tab.click("Night 2")
  expect tab.address() == "/"
  tab.reload()
  expect title(tab) == "First supper"
  click_compass(tab)
  expect is_fresh_on_sea_seven(tab) and tab.address() == "/"
}

test "the address keeps its sea until the boat leaves it, and then loses nothing else" {
  tab = open_link("/?sea=7&from=mail&sea=8#top")
  tab.click("Throw the pod")
  tab.click("Start over")
  click_compass(tab)
  expect tab.address() == "/?sea=7&from=mail&sea=8#top"
  tab.click("Find a new sea")
  found = sea(tab)
  expect tab.address() == "/?from=mail#top" and found != sea_seven
  tab.reload()
  expect title(tab) == "First supper"
  click_compass(tab)
  expect sea(tab) == found
}

test "losing the sea adds no step for Back" {
  tab = open_link("/?earlier")
  tab.visit("/?sea=7")
  tab.click(each("Night 2", "Find a new sea"))
  tab.click("Night 3")
  tab.back()
  expect tab.address() == "/?earlier"
}

test "a link that names no sea opens the first night, and says so until a throw" {
  set_time_limit(120s)
  tab = open_link("/?sea={each("", "-7", "7.0", "7x", "1,000", "1000000000")}")
  expect title(tab) == "First supper" and tab.is_visible(bad_link)
  tab.click("Throw the pod")
  expect not tab.is_visible(bad_link)
  tab.click("Start over")
  expect not tab.is_visible(bad_link)
}

test "no bad link breaks the page, or changes what's saved" {
  set_time_limit(120s)
  tab = open_blank_tab()
  tab.store(:local, "logbook", `{"best":[3,1]}`)
  tab.store(:local, "sea", "7")
  odd = ["", "=%", "=%FF", "=%00", "=+8", "=8%0A", "=%D9%A8", "=0000000008", "=<b>", "=x&sea=8"]
  for rest in odd[..] + ["={"9".repeat(5000)}"] {
    tab.visit("/?sea{rest}")
    expect title(tab) == "The squeeze" and tab.is_visible(bad_link)
    click_compass(tab)
    expect is_fresh_on_sea_seven(tab) and not tab.is_visible(bad_link) and tab.address() == "/"
  }

  expect tab.stored(:local, "logbook") == `{"best":[3,1]}`
}

test "an address without a sea says nothing, and is left as it is" {
  address = each("/?from=mail", "/?seas=7&Sea=7&q=a%20b", "/#?sea=7")
  tab = open_link(address)
  expect title(tab) == "First supper" and not tab.is_visible(bad_link)
  tab.click("Night 2")
  expect tab.address() == address
}

test "the word of a bad link is in sight, covers nothing, and outlasts aiming" {
  set_time_limit(120s)
  (width, height) = each((1366, 768), (390, 800), (844, 390))
  tab = open_link("/?sea=7x")
  tab.resize(width, height)
  expect is_in_sight(tab, css(".report strong"), width, height)
  message = tab.bounding_box(css(".report strong"))
  expect tab.bounding_boxes(css(".game :is(button, input, canvas)"))
    .all(it => not it.overlaps(message))

  place = sea_in_page(tab)
  tab.click("Ask the skipper")
  tab.click("Night 1")
  tab.point_at(css("#sea"), 200.0, 100.0)
  tab.pointer_down()
  tab.point_at(css("#sea"), 200.0, 150.0)
  wait(400ms)
  expect tab.is_visible(bad_link) and report(tab).contains("Let go to throw")
  tab.pointer_up()
  expect not tab.is_visible(bad_link) and sea_in_page(tab) == place
}
