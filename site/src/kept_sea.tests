// Which sea the browser keeps, and where the compass goes, with and without a link.
import test_tabs { open_blank_tab }
import ./helpers {
  click_compass, go_to, is_fresh_on_sea_seven, log_numbers, open_link, open_night, play, sea,
  sea_seven, stores, title,
}

with test_tabs

const empty_trace = "Throw a pod, and its depth is traced here."

test "the compass leaves an attempt alone, and goes back to the same sea after a reload" {
  tab = open_night(1)
  click_compass(tab)
  (first, full) = (sea(tab), stores(tab))
  play(tab, 1, 400, 0, 10)
  spent = stores(tab)
  click_compass(tab)
  expect sea(tab) == first and stores(tab) == spent and not tab.is_visible(empty_trace)

  tab.click("Night 2")
  tab.reload()
  expect title(tab) == "First supper"
  click_compass(tab)
  expect sea(tab) == first and stores(tab) == full and tab.is_visible(empty_trace)

  tab.click("Find a new sea")
  second = sea(tab)
  expect second != first
  tab.reload()
  click_compass(tab)
  expect sea(tab) == second
}

// Everything that the player can do, short of asking for a new sea.
type Step = compass | night | reload | throw | start_over | other_tab

test "whatever else the player does, open water is the same sea" {
  set_time_limit(240s)
  tab = open_night(1)
  click_compass(tab)
  first = sea(tab)
  every_pair = Step.all.flat_map(one => Step.all.flat_map(next => [one, next]))
  for step in every_pair + [:compass] {
    match step {
      :compass => click_compass(tab)
      :night => tab.click("Night 2")
      :reload => tab.reload()
      :throw => tab.press("t")
      :start_over => tab.press("r")
      :other_tab => {
        other = open_night(3)
        click_compass(other)
        expect sea(other) == first
        other.close()
      }
    }

    expect (sea(tab) == first) == (title(tab) == "Uncharted water")
  }
}

test "a new sea can be asked for during a dive, or with no pods left" {
  tab = open_night(1)
  expect not tab.is_visible("Find a new sea")
  click_compass(tab)
  first = sea(tab)
  if each(false, true) {
    for _ in 0..5 { play(tab, 0, 400, 0, 10) }
    expect tab.is_visible("Out of pods")
  } else {
    tab.click("Throw the pod")
  }

  tab.click("Find a new sea")
  expect sea(tab) != first and stores(tab)[0] == "5 left" and tab.is_visible(empty_trace)
}

test "another tab's new sea doesn't disturb an attempt, and is the one that's kept" {
  (tab, other) = (open_night(1), open_night(1))
  click_compass(tab)
  click_compass(other)
  first = sea(tab)
  tab.click("Throw the pod")
  spent = stores(tab)
  other.click("Find a new sea")
  click_compass(tab)
  expect sea(tab) == first and stores(tab) == spent and sea(other) != first
  tab.click("Start over")
  expect sea(tab) == first
  tab.click("Night 2")
  click_compass(tab)
  expect sea(tab) == sea(other)
}

test "a sea that another tab kept unheard isn't replaced" {
  tab = open_night(1)
  tab.store(:local, "sea", "7", is_heard: false)
  click_compass(tab)
  expect sea(tab).contains("The gulper eel waits at 667 m, 10 m left.")
  expect tab.stored(:local, "sea") == "7"
}

test "a kept sea that can't be read gives way to a new one, and the stars stay" {
  tab = open_blank_tab()
  tab.store(:local, "logbook", `{"best":[3,1]}`)
  kept = each("", "null", "1.5", `{"seed":`, "99999999999999999999", "-7", "1000000000")
  tab.store(:local, "sea", kept)
  tab.visit("/")
  click_compass(tab)
  made = sea(tab)
  expect title(tab) == "Uncharted water"
  tab.reload()
  expect title(tab) == "The squeeze"
  click_compass(tab)
  expect sea(tab) == made and tab.stored(:local, "logbook") == `{"best":[3,1]}`
}

test "a sea that can't be saved still lasts until the page is closed" {
  tab = open_night(1)
  tab.set_storage_full(true)
  click_compass(tab)
  made = sea(tab)
  tab.click("Night 2")
  click_compass(tab)
  expect sea(tab) == made
}

test "a link leaves the kept sea and another tab's attempt alone" {
  other = open_night(1)
  click_compass(other)
  other.click("Throw the pod")
  (first, spent) = (sea(other), stores(other))
  expect is_fresh_on_sea_seven(open_link("/?sea=7"))
  expect sea(other) == first and stores(other) == spent
  other.click("Night 2")
  click_compass(other)
  expect sea(other) == first
}

test "from a visit, the compass goes to the kept sea, afresh" {
  set_time_limit(120s)
  tab = open_link("/?sea=0")
  mine = sea(tab)
  go_to(tab, "/?sea=7")
  expect is_fresh_on_sea_seven(tab)
  tab.click("Copy a link to this sea")
  expect (tab.copied() else "").ends_with("/?sea=7")
  play(tab, 4, 250, 140, 34)
  click_compass(tab)
  expect sea(tab) == mine and stores(tab) == ["5 left", "14 left"]
  expect log_numbers(tab) == "" and tab.address() == "/"

  // The visit is over, so the compass does nothing more.
  tab.click("Throw the pod")
  click_compass(tab)
  expect stores(tab) == ["4 left", "12 left"]

  tab.visit("/?sea=7")
  tab.click("Night 2")
  tab.reload()
  click_compass(tab)
  expect sea(tab) == mine

  tab.visit("/?sea=0")
  tab.click("Throw the pod")
  click_compass(tab)
  expect stores(tab) == ["4 left", "12 left"] and tab.address() == "/?sea=0"
}

test "from a visit, the compass goes to a sea that another tab has found since" {
  tab = open_link("/?sea=0")
  go_to(tab, "/?sea=7")
  other = open_link("/")
  click_compass(other)
  other.click("Find a new sea")
  expect is_fresh_on_sea_seven(tab) and tab.address() == "/?sea=7"
  click_compass(tab)
  expect sea(tab) == sea(other) and sea(tab) != sea_seven and tab.address() == "/"
}

test "an old link becomes a visit only when it's reloaded, and leaves the newer sea kept" {
  (tab, other) = (open_link("/?sea=7"), open_link("/"))
  click_compass(other)
  expect is_fresh_on_sea_seven(other)
  other.click("Find a new sea")
  click_compass(tab)
  expect is_fresh_on_sea_seven(tab) and tab.address() == "/?sea=7"
  tab.reload()
  expect is_fresh_on_sea_seven(tab)
  click_compass(tab)
  expect sea(tab) == sea(other) and sea(tab) != sea_seven
}

test "finding a new sea during a visit replaces the kept one, and ends the visit" {
  tab = open_link("/?sea=0")
  tab.visit("/?sea=7")
  tab.click("Find a new sea")
  found = sea(tab)
  tab.click("Throw the pod")
  click_compass(tab)
  expect stores(tab)[0] == "4 left" and tab.stored(:local, "sea") != "0"
  tab.reload()
  click_compass(tab)
  expect sea(tab) == found and found != sea_seven
}

test "a link's sea is kept if the kept one can't be read" {
  tab = open_blank_tab()
  tab.store(:local, "sea", each("", "null", "1.5", `{"seed":`, "-7", "1000000000"))
  tab.visit("/?sea=7")
  click_compass(tab)
  expect tab.stored(:local, "sea") == "7" and tab.address() == "/?sea=7"
}

test "with storage full, the compass comes back to a linked sea unless another is kept" {
  kept = each(none, some("0"))
  tab = open_blank_tab()
  tab.store(:local, "sea", kept)
  tab.set_storage_full(true)
  tab.visit("/?sea=7")
  tab.click("Night 2")
  click_compass(tab)
  if kept is none {
    expect is_fresh_on_sea_seven(tab)
  } else {
    expect sea(tab).contains("gulper eel waits at 769 m")
  }
}
