import test_tabs { BrowserTab, css }
import ./helpers { open_night, play, stores }

with test_tabs

fn load_and_aim(tab: BrowserTab) -> List<Text> { tab.texts(css("#weight, #air, #splash, #force")) }

test "with too little ballast for his plans the skipper charges nothing, and lighter pods can win" {
  set_time_limit(120s)
  tab = open_night(7)
  play(tab, 3, 400, 0, 10)
  expect stores(tab) == ["4 left", "8 left"]
  tab.click("Ask the skipper")
  expect load_and_aim(tab) == ["1,190 g in all", "400 ml", "by the boat", "10%"]
  expect tab.is_visible("The skipper can't help: too little ballast.")
  play(tab, 2, 60, 60, 45)
  play(tab, 2, 0, -200, 10)
  play(tab, 3, 0, -200, 10)
  expect tab.count(css(".earned")) == 2 and tab.texts(css("#score")) == ["1 pod was wasted."]
}

test "with too few pods the skipper charges nothing" {
  tab = open_night(4)
  play(tab, 0, 80, 0, 30)
  play(tab, 0, 80, 0, 30)
  tab.click("Ask the skipper")
  expect load_and_aim(tab) == ["950 g in all", "80 ml", "by the boat", "30%"]
  expect tab.is_visible("The skipper can't help: too few pods.")
  tab.click("Start over")
  play(tab, 2, 60, -40, 30)
  play(tab, 3, 100, -160, 20)
  expect tab.count(css(".earned")) == 3
}
