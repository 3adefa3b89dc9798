import test_tabs { BrowserTab, css }
import ../player
import ../rules/hint
import ../rules/ledger
import ../rules/puzzle { Puzzle }
import ../windows

with test_tabs

// Opens the longest report of any Chief case, or the longest hint on the way from blank cards.
fn open_longest_slip(is_report: Bool) -> BrowserTab {
  number = if is_report { 6 } else { 130 }
  (tab, puzzle) = (windows.open("/?case=chief-{number}", 1280, 800), Puzzle(:chief, number))
  var cards = ledger.blank(puzzle.office)
  for _ in 0..if is_report { 24 } else { 18 } {
    found = hint.next(puzzle, cards) else panic("the case has 24 fields")
    card = found.followed(puzzle, cards)
    cards[found.clerk()] = card
  }

  player.store_cards(tab, "chief-{number}", cards)
  if not is_report {
    for button in ["Hint", "Tell me"] { tab.click(button) }
  }

  tab
}

test "in any window, the longest slip is wholly in sight, and its buttons can be pressed" {
  set_time_limit(120s)
  tab = open_longest_slip(each(true, false))
  for (width, height) in windows.sizes(6) {
    tab.resize(width, height)
    for distance in [-9000.0, 500.0] {
      tab.scroll_by(css("h1"), 0.0, distance)
      slip = tab.bounding_box(css(".slips"))
      expect windows.is_within(slip, windows.whole(width, height))
      expect not slip.overlaps(tab.bounding_box(css(".stage")))
    }

    // Hovering fails if anything is in the way.
    for button in tab.texts(css(".slips button:not(.icon)")) { tab.hover(button) }
    tab.hover(css(".slips button.icon"))
  }
}

test "in the smallest windows, once a slip is put away, every control can be pressed" {
  set_time_limit(120s)
  (is_report, width, height) = each((true, 320, 553), (true, 568, 280), (false, 568, 280))
  tab = open_longest_slip(is_report)
  tab.click("Wim's notes")
  tab.resize(width, height)
  tab.tap(css(".slips button.icon"))
  for control in [
    "Building", "Timetable", "Step out", "Play", "A minute earlier", "Turn the loop",
    "A minute later", "Previous case", "Next case", "Junior", "Senior", "Chief", "Undo", "Redo",
    "Erase all", "Rules", "Hint",
  ] {
    tab.hover(control)
  }

  for name in ["Otto", "Wim"] {
    for part in ["time", "car", "destination", "notes"] { tab.hover("{name}'s {part}") }
  }

  for field in ["time", "car", "destination"] {
    for end in ["first", "last"] { tab.hover(css(".{field} .choice:{end}-child")) }
  }

  tab.click("Rules")
  tab.click("Close")
  expect tab.count(css(".slips > *, dialog")) == 0
}
