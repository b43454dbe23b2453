// Which addresses name a sea, and what becomes of them. The sea that's kept is in kept_sea.tests.
import test_tabs { css, open_blank_tab, wait }
import ./helpers {
  click_compass, go_to, is_fresh_on_sea_seven, is_in_sight, is_looking_back, log_numbers, open_link,
  open_night, pick_row, play, play_as_advised, report, sea, sea_in_page, sea_seven, stores, title,
  win_sea_seven,
}

with test_tabs

const bad_link = "That link doesn't name a sea."

test "a link opens its sea, which has hints and a log like any other" {
  tab = open_link("/?sea=7")
  expect is_fresh_on_sea_seven(tab) and tab.value("Splash") == "0"
  play(tab, 2, 65, 0, 91)
  expect report(tab).starts_with("It dissolved")
  expect report(tab).ends_with("Try a splash further left.")
  win_sea_seven(tab)
  expect log_numbers(tab) == "4 3 2 1"
  pick_row(tab, 1)
  expect is_looking_back(tab)
}

test "the skipper helps on a linked sea, and a reload starts it afresh" {
  tab = open_link("/?sea=7")
  play_as_advised(tab)
  expect report(tab).starts_with("The gulper eel ate it")
  tab.reload()
  expect is_fresh_on_sea_seven(tab)
}

test "the least and the greatest numbers name seas" {
  (number, pieces, guest) =
    each(("0", 14, "gulper eel waits at 769 m"), ("999999999", 12, "oarfish waits at 610 m"))
  tab = open_link("/?sea={number}")
  expect stores(tab) == ["5 left", "{pieces} left"] and sea(tab).contains(guest)
}

test "leading zeros and the rest of the address make no difference" {
  query = each("from=mail&sea=007", "sea=000000007&x=%E0%A4%", "sea=7&sea=8", "sea=%37#sea=8")
  expect is_fresh_on_sea_seven(open_link("/?{query}"))
}

test "winning a linked sea changes no stars" {
  tab = open_night(1)
  play(tab, 2, 80, 0, 30)
  go_to(tab, "/?sea=7")
  win_sea_seven(tab)
  expect tab.texts(css(".nights button"))[..8] == ["1 ★★★", "2", "3", "4", "5", "6", "7", "8"]
  expect tab.stored(:local, "logbook") == `{"best":[3]}`
}

test "sailing to a night takes the sea out of the address, and the compass goes back to it" {
  tab = open_link("/?sea=7")
  tab.click("Night 2")
  expect tab.address() == "/"
  tab.reload()
  expect title(tab) == "First supper"
  click_compass(tab)
  expect is_fresh_on_sea_seven(tab) and tab.address() == "/"
}

test "the address keeps its sea until the boat leaves it, and then loses nothing else" {
  tab = open_link("/?sea=7&from=mail&sea=8#top")
  tab.click("Throw the pod")
  tab.click("Start over")
  click_compass(tab)
  expect tab.address() == "/?sea=7&from=mail&sea=8#top"
  tab.click("Find a new sea")
  found = sea(tab)
  expect tab.address() == "/?from=mail#top" and found != sea_seven
  tab.reload()
  expect title(tab) == "First supper"
  click_compass(tab)
  expect sea(tab) == found
}

test "losing the sea adds no step for Back" {
  tab = open_link("/?earlier")
  tab.visit("/?sea=7")
  tab.click(each("Night 2", "Find a new sea"))
  tab.click("Night 3")
  tab.back()
  expect tab.address() == "/?earlier"
}

test "a link that names no sea opens the first night, and says so until a throw" {
  set_time_limit(120s)
  tab = open_link("/?sea={each("", "-7", "7.0", "7x", "1,000", "1000000000")}")
  expect title(tab) == "First supper" and tab.is_visible(bad_link)
  tab.click("Throw the pod")
  expect not tab.is_visible(bad_link)
  tab.click("Start over")
  expect not tab.is_visible(bad_link)
}

test "no bad link breaks the page, or changes what's saved" {
  set_time_limit(120s)
  tab = open_blank_tab()
  tab.store(:local, "logbook", `{"best":[3,1]}`)
  tab.store(:local, "sea", "7")
  odd = ["", "=%", "=%FF", "=%00", "=+8", "=8%0A", "=%D9%A8", "=0000000008", "=<b>", "=x&sea=8"]
  for rest in odd[..] + ["={"9".repeat(5000)}"] {
    tab.visit("/?sea{rest}")
    expect title(tab) == "The squeeze" and tab.is_visible(bad_link)
    click_compass(tab)
    expect is_fresh_on_sea_seven(tab) and not tab.is_visible(bad_link) and tab.address() == "/"
  }

  expect tab.stored(:local, "logbook") == `{"best":[3,1]}`
}

test "an address without a sea says nothing, and is left as it is" {
  address = each("/?from=mail", "/?seas=7&Sea=7&q=a%20b", "/#?sea=7")
  tab = open_link(address)
  expect title(tab) == "First supper" and not tab.is_visible(bad_link)
  tab.click("Night 2")
  expect tab.address() == address
}

test "the word of a bad link is in sight, covers nothing, and outlasts aiming" {
  set_time_limit(120s)
  (width, height) = each((1366, 768), (390, 800), (844, 390))
  tab = open_link("/?sea=7x")
  tab.resize(width, height)
  expect is_in_sight(tab, css(".report strong"), width, height)
  message = tab.bounding_box(css(".report strong"))
  expect tab.bounding_boxes(css(".game :is(button, input, canvas)"))
    .all(it => not it.overlaps(message))

  place = sea_in_page(tab)
  tab.click("Ask the skipper")
  tab.click("Night 1")
  tab.point_at(css("#sea"), 200.0, 100.0)
  tab.pointer_down()
  tab.point_at(css("#sea"), 200.0, 150.0)
  wait(400ms)
  expect tab.is_visible(bad_link) and report(tab).contains("Let go to throw")
  tab.pointer_up()
  expect not tab.is_visible(bad_link) and sea_in_page(tab) == place
}
