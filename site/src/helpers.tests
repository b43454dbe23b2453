// Steps that the page's tests share.
import test_tabs { BrowserTab, TestColor, becomes_true, css, open_blank_tab, wait }

// Loads the page, with few enough frames that a whole dive is quick to test.
pub fn go_to(tab: BrowserTab, address: Str) {
  tab.visit(address)
  tab.set_frame_rate(5)
}

// Goes to the address, picks the night if one is given, and waits for the pictures.
fn opened(tab: BrowserTab, address: Str, night: Int?) -> BrowserTab {
  go_to(tab, address)
  if night is some(number) { tab.click("Night {number}") }
  wait(400ms)
  tab
}

pub fn open_night(night: Int) -> BrowserTab { opened(open_blank_tab(), "/", night) }

// Tabs share what's saved only if they're in the same browser.
pub fn open_link(address: Str, browser: Str = "tab") -> BrowserTab {
  opened(open_blank_tab(browser: browser), address, none)
}

pub fn open_phone(night: Int, width: Int = 390, height: Int = 800) -> BrowserTab {
  tab = open_blank_tab()
  tab.add_touch_screen()
  tab.resize(width, height)
  opened(tab, "/", night)
}

pub fn title(tab: BrowserTab) -> Text { tab.texts(css("h2")).join(" ") }

pub fn click_compass(tab: BrowserTab) { tab.click(css(".nights [aria-label='Open water']")) }

// The layers, and where each animal is from the boat.
pub fn sea(tab: BrowserTab) -> Text { tab.name_of(css("#sea")) }

// How far down a canvas a depth is. The sky takes 15% of the height, and the seabed 24 pixels.
pub fn depth_pixel(height: F64, depth: F64) -> F64 {
  0.15 * height + (0.85 * height - 24.0) * depth / 1000.0
}

// Where a place in the sea is on its canvas.
pub fn sea_pixel(tab: BrowserTab, across: F64, depth: F64) -> (F64, F64) {
  box = tab.bounding_box(css("#sea"))
  (box.width * across / 1200.0, depth_pixel(box.height, depth))
}

pub fn point(tab: BrowserTab, across: F64, depth: F64) {
  (x, y) = sea_pixel(tab, across, depth)
  tab.point_at(css("#sea"), x, y)
}

// Presses the mouse under the first night's boat, which is 400 m across, and drags it to aim 100 m
// left at 40%. The button is still held.
pub fn drag_mouse(tab: BrowserTab) {
  point(tab, 400.0, 20.0)
  tab.pointer_down()
  point(tab, 300.0, 180.0)
}

// A finger lands on whatever is there, which may be the handle, or the page around the sea.
fn page_pixel(tab: BrowserTab, across: F64, depth: F64) -> (F64, F64) {
  (sea, page) = (tab.bounding_box(css("#sea")), tab.bounding_box(css("main")))
  (x, y) = sea_pixel(tab, across, depth)
  (sea.x - page.x + x, sea.y - page.y + y)
}

pub fn put_finger(tab: BrowserTab, across: F64, depth: F64, finger: Int = 1) {
  (x, y) = page_pixel(tab, across, depth)
  tab.finger_down(css("main"), x, y, finger: finger)
}

pub fn slide_finger(tab: BrowserTab, across: F64, depth: F64, finger: Int = 1) {
  (x, y) = page_pixel(tab, across, depth)
  tab.finger_move(css("main"), x, y, finger: finger)
}

pub fn sea_color(tab: BrowserTab, across: F64, depth: F64) -> TestColor {
  (x, y) = sea_pixel(tab, across, depth)
  tab.color_at(css("#sea"), x, y)
}

// The most red in a short stretch of water at this depth, which is enough to find a dashed line.
pub fn reddest_along(tab: BrowserTab, depth: F64) -> Int {
  [200.0, 206.0, 212.0, 218.0].map(across => sea_color(tab, across, depth).r).max() else 0
}

// `splash` is in meters to the right of the boat.
pub fn load(tab: BrowserTab, pieces: Int, air: Int, splash: Int, force: Int) {
  tab.click(pieces.with_noun("piece", "pieces"))
  tab.type("Air pocket", "{air}")
  tab.type("Splash", "{splash}")
  tab.type("Force", "{force}")
}

// Throws the pod that's loaded, and waits for its dive to end.
pub fn throw_and_wait(tab: BrowserTab) {
  if tab.attribute("Hurry", "aria-pressed") == "false" { tab.click("Hurry") }
  tab.click("Throw the pod")
  expect becomes_true(8s, () => not is_diving(tab))
}

pub fn play(tab: BrowserTab, pieces: Int, air: Int, splash: Int, force: Int) {
  load(tab, pieces, air, splash, force)
  throw_and_wait(tab)
}

pub fn play_as_advised(tab: BrowserTab) {
  tab.click("Ask the skipper")
  throw_and_wait(tab)
}

pub const sea_seven =
  "The sea. From 0 m it flows right at 30 m/s. From 250 m it flows right at 11 m/s. "
    + "From 410 m it flows left at 23 m/s. From 640 m it flows left at 21 m/s. "
    + "The gulper eel waits at 667 m, 10 m left. The hatchetfish waits at 443 m, 7 m left. "
    + "The lanternfish waits at 294 m, 125 m left. The Humboldt squid waits at 667 m, 230 m right."

pub fn is_fresh_on_sea_seven(tab: BrowserTab) -> Bool {
  title(tab) == "Uncharted water"
    and sea(tab) == sea_seven
    and stores(tab) == ["5 left", "15 left"]
    and log_numbers(tab) == ""
}

pub fn win_sea_seven(tab: BrowserTab) {
  play(tab, 4, 250, 140, 34)
  expect report(tab) == "The gulper eel ate it at 678 m."
  play(tab, 4, 300, 40, 37)
  expect report(tab).starts_with("The hatchetfish ate it")
  play(tab, 2, 65, -160, 91)
  expect report(tab).starts_with("The lanternfish ate it") and tab.is_visible("Supper is served")
}

// The stars on the closing card, which has to say as many as it lights.
pub fn stars(tab: BrowserTab) -> Int {
  lit = tab.count(css(".earned"))
  expect tab.name_of(css(".stars")) == "{lit} of 3 stars"
  lit
}

// The buttons of the first two nights.
pub fn stars_in_picker(tab: BrowserTab) -> List<Text> { tab.texts(css(".nights button"))[..2] }

// The closing card ignores clicks for its first second.
pub fn click_on_card(tab: BrowserTab, button: Str) {
  wait(1s)
  tab.click(css(".ending button", text: button))
}

pub fn is_diving(tab: BrowserTab) -> Bool { tab.count(css("#throw[aria-disabled=true]")) == 1 }

pub fn stores(tab: BrowserTab) -> List<Text> { tab.texts(css(".stores .left")) }

pub fn report(tab: BrowserTab) -> Text { tab.texts(css(".report")).join("") }

// The numbers of the log's rows, from the top.
pub fn log_numbers(tab: BrowserTab) -> Text {
  tab.texts(css(".log tbody td:first-child:not(:only-child)")).join(" ")
}

pub fn pick_row(tab: BrowserTab, number: Int) {
  tab.click("Look back at dive {number}")
  wait(400ms)
}

pub fn is_looking_back(tab: BrowserTab) -> Bool { tab.is_visible("Back to the deck") }

pub fn aim(tab: BrowserTab) -> List<Text> { tab.texts(css("#splash, #force")) }

pub fn load_and_aim(tab: BrowserTab) -> List<Text> { tab.texts(css("#weight, #air")) + aim(tab) }

pub fn readings(tab: BrowserTab) -> List<Text> { tab.texts(css(".readings dd")) }

// `span` is how many seconds the time axis covers, between margins of 46 and 14 pixels.
pub fn trace_color(tab: BrowserTab, seconds: F64, depth: F64, span: F64) -> TestColor {
  box = tab.bounding_box(css("#trace"))
  x = 46.0 + (box.width - 60.0) * seconds / span
  tab.color_at(css("#trace"), x, depth_pixel(box.height, depth))
}

pub fn is_red(color: TestColor) -> Bool { color.r > 200 and color.g < 130 and color.a > 150 }

// It's measured from the title, so that scrolling is left out.
pub fn sea_in_page(tab: BrowserTab) -> (F64, F64, F64) {
  sea = tab.bounding_box(css("#sea"))
  (sea.y - tab.bounding_box(css("h1")).y, sea.width, sea.height)
}

// Whether all of it is in a window of this size, but for a fraction of a pixel.
pub fn is_in_sight(tab: BrowserTab, target: Str, width: Int, height: Int) -> Bool {
  box = tab.bounding_box(target)
  min(box.x, box.y) > -1.0
    and box.x + box.width < F64(width + 1)
    and box.y + box.height < F64(height + 1)
}
