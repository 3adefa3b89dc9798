import test_tabs { css, open_tab }

with test_tabs

test "a field that's tabbed to isn't left behind the hint" {
  set_time_limit(120s)
  tab = open_tab("/?case=chief-1")
  tab.resize(1280, 720)
  tab.click("Hint")
  for _ in 0..7 { tab.press("tab") }
  expect tab.is_focused("Rosa's time")
  field = tab.bounding_box("Rosa's time")
  expect field.y + field.height <= tab.bounding_box(css(".hint")).y
}
