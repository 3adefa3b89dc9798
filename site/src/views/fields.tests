import test_tabs { BrowserTab, css, open_tab }
import ../player { noted, shown, solve_first_case, store, strike }

with test_tabs

// A select doesn't report that it has cut its text, so this goes by a measurement. In Liberation
// Sans the words take 112 pixels, and the padding, the arrow and the border 31.
test "a card has room for all of “Floor 4, missed”" {
  set_time_limit(120s)
  tab = open_tab("/")
  tab.type("Sami's destination", "Floor 4, missed")
  for (width, height) in [(1280, 800), (1220, 800), (700, 1000), (360, 740), (320, 640)] {
    tab.resize(width, height)
    expect tab.bounding_box("Sami's destination").width >= 143.0
    expect not tab.overflows_horizontally(css("#card-sami"))
  }
}

// `tab.type` picks from the list in one go. The browser searches it at each of these keys, and
// forgets them after a real second, so nothing slow may come between them.
fn spell(tab: BrowserTab, field: Str, words: Str) {
  tab.focus(field)
  for key in words.chars {
    tab.press(if key == ' ' { "space" } else { "{key}" })
  }
}

test "typing a time keeps the strikes that it passes, and is one step of Undo" {
  set_time_limit(120s)
  tab = open_tab("/")
  struck: List<Text> = ["9:00", "9:01", "9:04", "9:05"]
  strike(tab, "Rosa", struck)
  spell(tab, "Rosa's time", "9:02")
  expect shown(tab, "Rosa's time") == "9:02" and noted(tab, "Rosa", "struck") == struck
  tab.click("Undo")
  expect shown(tab, "Rosa's time") == "?" and noted(tab, "Rosa", "struck") == struck
  tab.click("Redo")
  expect shown(tab, "Rosa's time") == "9:02"
  tab.reload()
  tab.click("Rosa's notes")
  expect shown(tab, "Rosa's time") == "9:02" and noted(tab, "Rosa", "struck") == struck
}

test "the arrow keys lift only the strike that they end on" {
  set_time_limit(120s)
  tab = open_tab("/")
  strike(tab, "Rosa", ["A", "B", "D", "E", "F"])
  (last_key, car, struck) = each(("down", "C", "ABDEF"), ("tab", "B", "ADEF"))
  tab.focus("Rosa's car")
  for key in ["down", "down", last_key] { tab.press(key) }
  expect shown(tab, "Rosa's car") == car and noted(tab, "Rosa", "struck").join("") == struck
}

test "keys start a new entry once another case has been open, or another tab has changed this one" {
  set_time_limit(120s)
  tab = open_tab("/?case=junior-2")
  tab.click("Previous case")
  tab.press_in("Rosa's car", "down")
  if each(true, false) {
    tab.back()
    tab.forward()
  } else {
    store(tab, `{"ledgers":{"junior-1":[{"car":6},{},{"car":0},{}]}}`)
  }

  ottos_car = shown(tab, "Otto's car")
  tab.press_in("Rosa's car", "down")
  expect (shown(tab, "Rosa's car"), shown(tab, "Otto's car")) == ("B", ottos_car)
  tab.press("ctrl+z")
  expect (shown(tab, "Rosa's car"), shown(tab, "Otto's car")) == ("A", ottos_car)
}

test "a pick with the mouse is an entry of its own, even if a key was never heard to come up" {
  set_time_limit(120s)
  tab = open_tab("/")
  tab.focus("Rosa's car")
  tab.key_down("down")
  tab.fire_event("Rosa's car", "pointerdown")
  tab.type("Rosa's car", "C")
  tab.click("Undo")
  expect shown(tab, "Rosa's car") == "A"
}

test "typing a missed floor keeps the strike on the plain one" {
  set_time_limit(120s)
  tab = open_tab("/")
  struck: List<Text> = ["Floor 1", "Floor 3", "Floor 4", "Floor 1, missed", "Floor 3, missed"]
  strike(tab, "Sami", struck)
  spell(tab, "Sami's destination", "Floor 4, missed")
  expect shown(tab, "Sami's destination") == "Floor 4, missed"
    and noted(tab, "Sami", "struck") == struck
}

fn can_undo_and_redo(tab: BrowserTab) -> (Bool, Bool) {
  (tab.is_enabled("Undo"), tab.is_enabled("Redo"))
}

test "keys that end where they began are no step of Undo, and cost no Redo" {
  set_time_limit(120s)
  tab = open_tab("/")
  tab.type("Rosa's time", "9:02")
  tab.click("Undo")
  tab.press_in("Otto's car", "down")
  expect shown(tab, "Otto's car") == "A" and can_undo_and_redo(tab) == (true, false)
  for key in ["up", "tab"] { tab.press(key) }
  expect shown(tab, "Otto's car") == "?" and can_undo_and_redo(tab) == (false, true)
  tab.click("Redo")
  expect shown(tab, "Rosa's time") == "9:02"
}

test "keys that pass the answer close the case and open it again, and are still one step of Undo" {
  set_time_limit(120s)
  tab = open_tab("/")
  solve_first_case(tab)
  tab.type("Otto's car", "F")
  tab.press_in("Otto's car", "down")
  expect shown(tab, "Otto's car") == "G" and tab.is_visible("Case closed")
  tab.press("down")
  expect shown(tab, "Otto's car") == "H" and not tab.is_visible("Case closed")
  expect tab.texts(css("#card-otto .objection"))
    == ["At 9:01 the cars at floor 4 are I and G, not H."]
  tab.click("Undo")
  expect shown(tab, "Otto's car") == "F"
}
