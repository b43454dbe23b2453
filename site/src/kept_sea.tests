import test_tabs { BrowserTab, css }
import ./helpers { open_night, play, stores }

with test_tabs

const empty_trace = "Throw a pod, and its depth is traced here."

fn click_compass(tab: BrowserTab) { tab.click(css(".nights [aria-label='Open water']")) }

// The layers, and where each animal is from the boat.
fn sea(tab: BrowserTab) -> Text { tab.name_of(css("#sea")) }

test "the compass leaves an attempt alone, and goes back to the same sea after a reload" {
  tab = open_night(1)
  click_compass(tab)
  (first, full) = (sea(tab), stores(tab))
  play(tab, 1, 400, 0, 10)
  spent = stores(tab)
  click_compass(tab)
  expect sea(tab) == first and stores(tab) == spent and not tab.is_visible(empty_trace)

  tab.click("Night 2")
  tab.reload()
  expect tab.texts(css("h2")) == ["First supper"]
  click_compass(tab)
  expect sea(tab) == first and stores(tab) == full and tab.is_visible(empty_trace)
}

// Everything that the player can do, short of asking for a new sea.
type Step = compass | night | reload | throw | start_over | other_tab
type Steps = List<Step> where it.size <= 6

test "whatever else the player does, open water is the same sea" (steps: Steps) {
  set_time_limit(120s)
  tab = open_night(1)
  click_compass(tab)
  first = sea(tab)
  for step in steps + [:compass] {
    match step {
      :compass => click_compass(tab)
      :night => tab.click("Night 2")
      :reload => tab.reload()
      :throw => tab.press("t")
      :start_over => tab.press("r")
      :other_tab => {
        other = open_night(3)
        click_compass(other)
        expect sea(other) == first
        other.close()
      }
    }

    expect (sea(tab) == first) == (tab.texts(css("h2")) == ["Uncharted water"])
  }
}
