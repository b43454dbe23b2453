import test_tabs { css, open_tab, wait }

with test_tabs

test "picking a night shows its briefing and its layers" {
  tab = open_tab("/")
  expect tab.texts(css("h2")) == ["First supper"]
  wait(100ms)

  // At 230 m, the first night's sea is still in its top layer, and the second's is in its next.
  y = tab.bounding_box(css("#sea")).height * (0.15 + 0.82 * 0.23)
  lighter = tab.color_at(css("#sea"), 700.0, y)
  tab.click("Night 2")
  wait(100ms)
  expect tab.texts(css("h2")) == ["Weigh it down"]
  expect tab.color_at(css("#sea"), 700.0, y).g < lighter.g - 10
}
