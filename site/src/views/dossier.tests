import json
import test_tabs { css, open_tab }
import ../rules/ledger { Entry }
import ../rules/puzzle { Puzzle }

with test_tabs

test "a field that's tabbed to isn't left behind the hint" {
  set_time_limit(120s)
  tab = open_tab("/?case=chief-1")
  tab.resize(1280, 720)
  tab.click("Hint")
  for _ in 0..9 { tab.press("tab") }
  expect tab.is_focused("Rosa's time")
  field = tab.bounding_box("Rosa's time")
  expect field.y + field.height <= tab.bounding_box(css(".hint")).y
}

test "nothing that's pinned to the window covers the field or the note that has the focus" {
  set_time_limit(120s)
  (width, height, pinned_above) =
    each((1280, 720, ".toolbar"), (1024, 600, ".toolbar"), (390, 800, ".stage"))
  tab = open_tab("/?case=chief-1")
  tab.resize(width, height)
  if each(true, false) {
    tab.click("Hint")
  } else {
    answer = Puzzle(:chief, 1).answer.map(Entry.describing)
    tab.store(:local, "endless-elevator", json.fill(`{"ledgers":{"chief-1":?}}`, answer))
  }

  // Each card has three fields and a Notes button, and Pia's open notes have 34 choices.
  tab.focus("Pia's notes")
  tab.press("enter")
  tab.focus("Otto's time")
  for key in List.filled(65, "tab") + List.filled(65, "shift+tab") {
    tab.press(key)
    field = tab.bounding_box(css(".index-card :focus"))
    (above, below) = (tab.bounding_box(css(pinned_above)), tab.bounding_box(css(".slips")))
    expect above.y + above.height <= field.y and field.y + field.height <= below.y
  }
}
