// Whatever is tabbed to on a card is scrolled clear of what's pinned over the cards.
import test_tabs { BoundingBox, BrowserTab, css }
import ../player { store_cards }
import ../rules/card { Card }
import ../rules/puzzle { Puzzle }
import ../windows { bottom }

with test_tabs

// After each key, the focus has to be in the window, and clear of the picture and the toolbar. With
// `has_room`, it has to be above the hint or the report too.
fn expect_focus_to_show(tab: BrowserTab, window: BoundingBox, keys: [Str], has_room: Bool = false) {
  for key in keys {
    tab.press(key)
    focus = tab.bounding_box(css(".index-card :focus"))
    expect windows.is_within(focus, window)
    for pinned in tab.bounding_boxes(css(".stage, .toolbar")) {
      expect bottom(pinned) <= focus.y or pinned.x + pinned.width <= focus.x
    }

    if has_room { expect bottom(focus) <= tab.bounding_box(css(".slips")).y }
  }
}

type Route = on_from_hint | past_hint | past_report

test "a hint or the report doesn't cover the focus, in a window that has room for both" {
  set_time_limit(120s)
  (width, height) = each((1280, 720), (1024, 600), (390, 800))
  route = each(Route.on_from_hint, :past_hint, :past_report)
  tab = windows.open("/?case=chief-1", width, height, has_touch: false)
  if route == :past_report {
    store_cards(tab, "chief-1", Puzzle(:chief, 1).answer.map(Card.describing))
  } else {
    tab.click("Hint")
  }

  (keys, end) = if route == :on_from_hint {
    (List.filled(9, "tab"), "Rosa's time")
  } else {
    // Each card has three fields and a Notes button, and Pia's open notes have 34 choices.
    tab.press_in("Pia's notes", "enter")
    tab.focus("Otto's time")
    (List.filled(65, "tab") + List.filled(65, "shift+tab"), "Otto's time")
  }

  expect_focus_to_show(tab, windows.whole(width, height), keys, has_room: true)
  expect tab.is_focused(end)
}

test "Shift+Tab goes back through every card of a low window, and never under the toolbar" {
  set_time_limit(120s)
  (width, height, has_touch) = each((932, 400, true), (667, 375, true), (915, 600, false))
  tab = windows.open("/", width, height, has_touch)
  tab.focus("Sami's notes")
  expect_focus_to_show(tab, windows.whole(width, height), List.filled(15, "shift+tab"))
  expect tab.is_focused("Otto's time")
}

// The toolbar is at its fullest when it counts crosses, and a hint pushes the focus up toward it.
test "at every size, the fullest toolbar keeps to its own space, and off the focus" {
  set_time_limit(120s)
  (has_touch, has_hint) = each((true, false), (true, true), (false, true))
  (tab, office) = (windows.open("/?case=chief-1", 1280, 800, has_touch), Puzzle(:chief, 1).office)
  store_cards(
    tab,
    "chief-1",
    List.filled_by(8, clerk => Card.describing(office.journeys(clerk)[0])),
  )
  expect tab.texts(css(".progress strong")) == ["12 memories disagree"]
  tab.click("Pia's notes")
  if has_hint { tab.click("Hint") }
  for (width, height) in windows.sizes(4) {
    tab.resize(width, height)
    toolbar = tab.bounding_box(css(".toolbar"))
    for part in tab.bounding_boxes(css(".toolbar > *")) { expect windows.is_within(part, toolbar) }

    expect not tab.overflows_horizontally(css("html, .progress"))

    // These pass fields, a Notes button and the last of Pia's choices.
    tab.focus("Sami's time")
    keys = List.filled(5, "shift+tab") + ["tab", "tab"]
    expect_focus_to_show(tab, windows.whole(width, height), keys)
  }
}
