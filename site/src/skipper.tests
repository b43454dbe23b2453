import test_tabs { BoundingBox, BrowserTab, css, role, wait }
import ./helpers {
  click_on_card, is_diving, load_and_aim, open_night, open_phone, pick_row, play, play_as_advised,
  report, stars, stores, throw_and_wait,
}

with test_tabs

const priced = "The skipper has loaded and aimed a pod, for the price of a star."
const free = "The skipper has loaded and aimed a pod. More advice is free."

fn warnings(tab: BrowserTab) -> List<Text> { tab.texts(css(".notice")) }

test "the skipper's advice feeds each guest in turn, and costs one star in all" {
  tab = open_night(4)
  tab.click("Ask the skipper")
  expect tab.texts(css("#air, #splash, #force")) == ["60 ml", "40 m left", "30%"]
  throw_and_wait(tab)
  tab.click("Ask the skipper")
  expect tab.is_checked("3 pieces")
  throw_and_wait(tab)
  expect stars(tab) == 2
  expect tab.is_visible("Not a pod was wasted, with the skipper's help.")
}

test "the skipper can't help without ballast" {
  tab = open_night(3)
  play(tab, 5, 0, 0, 100)
  throw_and_wait(tab)
  tab.click("Ask the skipper")
  expect tab.is_visible("The skipper can't help: too little ballast.")
  expect tab.value("Force") == "100"
}

test "with too little ballast for his plans the skipper charges nothing, and lighter pods can win" {
  set_time_limit(120s)
  tab = open_night(7)
  play(tab, 3, 400, 0, 10)
  expect stores(tab) == ["4 left", "8 left"]
  expect warnings(tab) == ["The skipper would need 9 pieces to feed everyone, and you have 8."]
  tab.click("Ask the skipper")
  expect load_and_aim(tab) == ["1,190 g in all", "400 ml", "by the boat", "10%"]
  expect tab.is_visible("The skipper can't help: too little ballast.")
  play(tab, 2, 60, 60, 45)
  expect warnings(tab) == ["The skipper would need 7 pieces to feed everyone, and you have 6."]
  play(tab, 2, 0, -200, 10)
  expect warnings(tab).is_empty()
  play(tab, 3, 0, -200, 10)
  expect stars(tab) == 2 and tab.texts(css("#score")) == ["1 pod was wasted."]
}

test "with too few pods the skipper charges nothing" {
  tab = open_night(4)
  play(tab, 0, 80, 0, 30)
  play(tab, 0, 80, 0, 30)
  tab.click("Ask the skipper")
  expect load_and_aim(tab) == ["950 g in all", "80 ml", "by the boat", "30%"]
  expect tab.is_visible("The skipper can't help: too few pods.")
  tab.click("Start over")
  play(tab, 2, 60, -40, 30)
  play(tab, 3, 100, -160, 20)
  expect stars(tab) == 3
}

test "the warning is only shown between dives, and is about pods if they're short too" {
  tab = open_night(4)
  play(tab, 5, 0, 0, 100)
  expect warnings(tab) == ["The skipper would need 5 pieces to feed everyone, and you have 3."]
  tab.click("Throw the pod")
  expect warnings(tab).is_empty()
  wait(8s)
  expect stores(tab) == ["1 left", "0 left"]
  expect warnings(tab) == ["Too few pods are left to feed everyone."]
}

test "with just enough ballast the skipper feeds everyone, and names his price once" {
  set_time_limit(120s)
  tab = open_night(7)
  play(tab, 2, 400, 0, 10)
  expect stores(tab) == ["4 left", "9 left"] and warnings(tab).is_empty()
  plans: List<List<Text>> = [
    ["1,110 g in all", "60 ml", "60 m right", "45%"],
    ["1,190 g in all", "95 ml", "180 m left", "40%"],
    ["1,270 g in all", "140 ml", "160 m left", "20%"],
  ]
  for turn, plan in plans {
    tab.click("Ask the skipper")
    expect load_and_aim(tab) == plan
    expect tab.is_visible(if turn == 0 { priced } else { free })
    throw_and_wait(tab)
  }

  expect stars(tab) == 1
}

test "once he's paid, more advice is said to be free until the boat sails" {
  tab = open_night(1)
  tip = "The skipper loads and aims a pod for you."
  expect tab.attribute("Ask the skipper", "data-tip") == "{tip} It costs a star."
  play_as_advised(tab)
  tab.click("Start over")
  expect tab.attribute("Ask the skipper", "data-tip") == "{tip} More advice is free."
  tab.click("Ask the skipper")
  expect tab.is_visible(free)
  tab.click("Night 2")
  expect tab.attribute("Ask the skipper", "data-tip") == "{tip} It costs a star."
}

test "the skipper's price stays through starting over, but not into another night" {
  tab = open_night(1)
  play_as_advised(tab)
  tab.click("Start over")
  throw_and_wait(tab)
  expect stars(tab) == 2
  click_on_card(tab, "Next night")
  play(tab, 3, 100, 160, 25)
  expect stars(tab) == 3
}

test "the skipper's load doesn't outlast its price" {
  tab = open_night(2)
  tab.click("Ask the skipper")
  expect load_and_aim(tab) == ["1,190 g in all", "100 ml", "160 m right", "25%"]
  tab.click("Night 1")
  tab.click("Night 2")
  expect load_and_aim(tab) == ["1,110 g in all", "80 ml", "by the boat", "30%"]
}

fn names_his_price(tab: BrowserTab) -> Bool { tab.has_text(css(".extras"), "costs a star") }

test "on a phone, the deck and the help name the skipper's price before he's asked" {
  tab = open_phone(1)
  expect names_his_price(tab)
  tab.tap("How to play")
  expect tab.has_text(css(".help"), "Asking the skipper costs a star")
  tab.tap("Back to the boat")
  tab.type("Force", "90")
  tab.tap("Ask the skipper")
  expect load_and_aim(tab) == ["1,110 g in all", "80 ml", "by the boat", "30%"]
  expect not names_his_price(tab)
  throw_and_wait(tab)
  expect report(tab) == "The lanternfish ate it at 292 m."
  expect stars(tab) == 2
}

type Step = ask | waste_a_pod | start_over | sail

test "whatever has happened, his button names his price just until it's paid" {
  set_time_limit(240s)
  tab = open_phone(4)
  var night = 4, is_paid = false
  for step in Step.all.flat_map(one => Step.all.flat_map(next => [one, next])) {
    match step {
      :ask => {
        tab.tap("Ask the skipper")
        if not tab.has_text(css("#skipper"), "can't help") { is_paid = true }
      }
      :waste_a_pod => play(tab, 0, 400, 0, 10)
      :start_over => tab.press("r")
      :sail => {
        night = if night == 4 { 7 } else { 4 }
        tab.click("Night {night}")
        is_paid = false
      }
    }

    if tab.is_visible("Out of pods") { tab.press("r") }
    expect names_his_price(tab) == not is_paid
  }
}

test "his price is within his button, clear of its name, and takes no room from anything" {
  set_time_limit(120s)
  (width, height) = each((1366, 768), (390, 800), (844, 390), (320, 640))
  tab = if width == 1366 { open_night(1) } else { open_phone(1) }
  tab.resize(width, height)
  (button, price) = (tab.bounding_box("Ask the skipper"), tab.bounding_box(css("#price")))
  expect button.x <= price.x and price.x + price.width <= button.x + button.width
  expect button.y <= price.y and price.y + price.height <= button.y + button.height
  expect not price.overlaps(tab.bounding_box(css(".extras span")))

  controls = css(".bench :is(button, input)")
  sizes = tab.bounding_boxes(controls).map(box => (box.x, box.width, box.height))
  tab.click("Ask the skipper")
  expect tab.bounding_boxes(controls).map(box => (box.x, box.width, box.height)) == sizes
}

fn message_box(tab: BrowserTab, message: Str) -> BoundingBox {
  tab.bounding_boxes(css("*", text: message))[0]
}

test "on a phone, the skipper's message leaves all of the throw button free" {
  tab = open_night(7)
  tab.resize(390, 800)
  tab.click("Ask the skipper")
  expect not message_box(tab, priced).overlaps(tab.bounding_box("Throw the pod"))
}

// Scrolls the page, or the bench, until the skipper's button is at the bottom of the window.
fn scroll_to_the_skipper(tab: BrowserTab, height: Int) {
  button = tab.bounding_box("Ask the skipper")
  tab.scroll_by(css(".stores"), 0.0, button.y + button.height - F64(height))
}

test "whatever the skipper says can be read whole, and covers no control" {
  set_time_limit(120s)
  (width, height) = each((320, 640), (390, 800), (800, 1100), (1000, 600), (1366, 768))
  is_short = each(false, true)
  tab = open_night(7)
  if is_short { play(tab, 4, 85, 0, 100) }
  tab.resize(width, height)
  scroll_to_the_skipper(tab, height)
  tab.click("Ask the skipper")
  said = if is_short { "The skipper can't help: too little ballast." } else { priced }
  box = message_box(tab, said)
  expect 0.0 <= box.y and box.y + box.height <= F64(height)
  expect 0.0 <= box.x and box.x + box.width <= F64(width)
  expect tab.bounding_boxes(css(".game :is(button, input, canvas)")).all(it => not it.overlaps(box))

  // His tooltip covers neither his message nor the way to the throw button.
  tab.hover("Start over")
  tab.hover("Ask the skipper")
  wait(1s)
  expect not tab.bounding_box(role(:tooltip)).overlaps(message_box(tab, said))
  button = tab.bounding_box("Throw the pod")
  tab.point_at("Throw the pod", button.width - 5.0, button.height - 5.0)
  tab.pointer_down()
  tab.pointer_up()
  expect is_diving(tab)
}

test "what the skipper said goes once it's out of date" {
  tab = open_night(1)
  play(tab, 5, 0, 0, 100)
  play(tab, 1, 400, 0, 10)
  tab.click("Ask the skipper")
  expect tab.has_text(css(".bench"), "The skipper can't help")
  tab.click("Start over")
  expect not tab.has_text(css(".bench"), "The skipper")
  tab.click("Ask the skipper")
  expect tab.is_visible(priced)
  tab.click(each("Throw the pod", "Night 2"))
  expect not tab.is_visible(priced)
}

test "what the skipper said outlasts loading a dive again, but not throwing it" {
  tab = open_night(7)
  play(tab, 4, 140, -160, 20)
  expect report(tab) == "The vampire squid ate it at 697 m."
  tab.click("Ask the skipper")
  expect load_and_aim(tab) == ["1,110 g in all", "60 ml", "60 m right", "45%"]
  pick_row(tab, 1)
  tab.click("Load this again")
  expect load_and_aim(tab) == ["1,270 g in all", "140 ml", "160 m left", "20%"]
  expect tab.is_visible(priced)
  throw_and_wait(tab)
  expect report(tab)
    == "It dissolved at 704 m, uneaten. No throw of this load would have fed a guest."
  expect not tab.is_visible(priced)
  expect warnings(tab) == ["The skipper would need 5 pieces to feed everyone, and you have 3."]
}
