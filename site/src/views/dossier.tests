import test_tabs { BrowserTab, css }
import ../player
import ../rules/hint
import ../rules/ledger { Entry }
import ../rules/puzzle { Puzzle }
import ../windows

with test_tabs

test "a field that's tabbed to isn't left behind the hint" {
  set_time_limit(120s)
  tab = windows.open("/?case=chief-1", 1280, 720, has_touch: false)
  tab.click("Hint")
  for _ in 0..9 { tab.press("tab") }
  expect tab.is_focused("Rosa's time")
  field = tab.bounding_box("Rosa's time")
  expect field.y + field.height <= tab.bounding_box(css(".hint")).y
}

test "nothing that's pinned to the window covers the field or the note that has the focus" {
  set_time_limit(120s)
  (width, height, pinned_above) =
    each((1280, 720, ".toolbar"), (1024, 600, ".toolbar"), (390, 800, ".stage"))
  tab = windows.open("/?case=chief-1", width, height, has_touch: false)
  if each(true, false) {
    tab.click("Hint")
  } else {
    player.store_cards(tab, "chief-1", Puzzle(:chief, 1).answer.map(Entry.describing))
  }

  // Each card has three fields and a Notes button, and Pia's open notes have 34 choices.
  tab.focus("Pia's notes")
  tab.press("enter")
  tab.focus("Otto's time")
  for key in List.filled(65, "tab") + List.filled(65, "shift+tab") {
    tab.press(key)
    field = tab.bounding_box(css(".index-card :focus"))
    (above, below) = (tab.bounding_box(css(pinned_above)), tab.bounding_box(css(".slips")))
    expect above.y + above.height <= field.y and field.y + field.height <= below.y
  }
}

// Opens the longest report of any Chief case, or the longest hint on the way from blank cards.
fn open_longest_slip(is_report: Bool) -> BrowserTab {
  number = if is_report { 6 } else { 130 }
  (tab, mystery) = (windows.open("/?case=chief-{number}", 1280, 800), Puzzle(:chief, number))
  var entries = ledger.blank(mystery.office)
  for _ in 0..if is_report { 24 } else { 18 } {
    found = hint.next(mystery, entries) else panic("the case has 24 fields")
    entry = found.followed(mystery, entries)
    entries[found.clerk()] = entry
  }

  player.store_cards(tab, "chief-{number}", entries)
  if not is_report {
    for button in ["Hint", "Tell me"] { tab.click(button) }
  }

  tab
}

test "in any window, the longest slip is wholly in sight, and its buttons can be pressed" {
  set_time_limit(120s)
  tab = open_longest_slip(each(true, false))
  for (width, height) in windows.sizes(6) {
    tab.resize(width, height)
    for distance in [-9000.0, 500.0] {
      tab.scroll_by(css("h1"), 0.0, distance)
      slip = tab.bounding_box(css(".slips"))
      expect windows.is_within(slip, windows.whole(width, height))
      expect not slip.overlaps(tab.bounding_box(css(".stage")))
    }

    // Hovering fails if anything is in the way.
    for button in tab.texts(css(".slips button:not(.icon)")) { tab.hover(button) }
    tab.hover(css(".slips button.icon"))
  }
}

test "in the smallest windows, once a slip is put away, every control can be pressed" {
  set_time_limit(120s)
  (is_report, width, height) = each((true, 320, 553), (true, 568, 280), (false, 568, 280))
  tab = open_longest_slip(is_report)
  tab.click("Wim's notes")
  tab.resize(width, height)
  tab.tap(css(".slips button.icon"))
  for control in [
    "Building", "Timetable", "Step out", "Play", "A minute earlier", "Turn the loop",
    "A minute later", "Previous case", "Next case", "Junior", "Senior", "Chief", "Undo", "Redo",
    "Erase all", "Rules", "Hint",
  ] {
    tab.hover(control)
  }

  for name in ["Otto", "Wim"] {
    for part in ["time", "car", "destination", "notes"] { tab.hover("{name}'s {part}") }
  }

  for field in ["time", "car", "destination"] {
    for end in ["first", "last"] { tab.hover(css(".{field} .choice:{end}-child")) }
  }

  tab.click("Rules")
  tab.click("Close")
  expect tab.count(css(".slips > *, dialog")) == 0
}

test "going back through the cards in a small window, the focus stays below the toolbar" {
  set_time_limit(120s)
  (width, height, has_touch) = each((932, 400, true), (667, 375, true), (915, 600, false))
  tab = windows.open("/", width, height, has_touch)
  tab.focus("Sami's notes")
  for _ in 0..15 {
    tab.press("shift+tab")
    field = tab.bounding_box(css(".index-card :focus"))
    expect windows.is_within(field, windows.whole(width, height))
    expect field.y >= windows.bottom(tab.bounding_box(css(".toolbar")))
  }

  expect tab.is_focused("Otto's time")
}

// The toolbar is at its fullest when it counts crosses, and a hint pushes the focus up toward it.
test "in any window, whatever has the focus on a card is in sight, below all that's pinned above" {
  set_time_limit(120s)
  (has_touch, has_hint) = each((true, false), (true, true), (false, true))
  (tab, mystery) = (windows.open("/?case=chief-1", 1280, 800, has_touch), Puzzle(:chief, 1))
  wrong = List.filled_by(8, clerk => Entry.describing(mystery.office.journeys(clerk)[0]))
  player.store_cards(tab, "chief-1", wrong)
  expect tab.texts(css(".progress strong")) == ["12 memories disagree"]
  tab.click("Pia's notes")
  if has_hint { tab.click("Hint") }
  for (width, height) in windows.sizes(4) {
    tab.resize(width, height)
    toolbar = tab.bounding_box(css(".toolbar"))
    for part in tab.bounding_boxes(css(".toolbar > *")) { expect windows.is_within(part, toolbar) }

    expect not tab.overflows_horizontally(css("html, .progress"))

    // These pass fields, a Notes button and the last of Pia's choices.
    tab.focus("Sami's time")
    for key in List.filled(5, "shift+tab") + ["tab", "tab"] {
      tab.press(key)
      field = tab.bounding_box(css(".index-card :focus"))
      expect windows.is_within(field, windows.whole(width, height))
      expect not tab.bounding_boxes(css(".stage, .toolbar")).any(box => box.overlaps(field))
    }
  }
}
