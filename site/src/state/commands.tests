import test_tabs { css, open_tab }
import ../rules/puzzle { Puzzle }
import ../wording

with test_tabs

test "the rules open, and close again" {
  tab = open_tab("/")
  tab.click("Rules")
  expect tab.is_visible("What the clerks mean") and tab.is_visible("Your notes")
  expect tab.is_visible("rides faintly") and tab.is_visible("tag")
  if each(true, false) { tab.press("escape") } else { tab.click("Close") }
  expect not tab.is_visible("What the clerks mean")
}

test "the keys work while the focus is still on a card's field" {
  tab = open_tab("/")
  tab.type("Rosa's time", "9:02")
  for key in [">", ">", "<"] { tab.press(key) }
  expect tab.texts(css(".clock")) == ["9:03"]
  tab.press("ctrl+z")
  expect tab.count(css("select.blank")) == 12
  tab.press("ctrl+shift+z")
  expect tab.count(css("select.blank")) == 11
  tab.press("p")
  expect tab.is_visible("Pause")
  tab.press("!")
  expect tab.is_visible("Tell me")
}

test "the comma in “Floor 4, missed” is left to the field that it's typed in" {
  tab = open_tab("/")
  tab.type("Sami's time", "9:03")
  tab.press_in("Sami's destination", ",")
  expect tab.texts(css(".clock")) == ["9:03"]
}

test "no shortcut is a key that's needed to type a choice" {
  office = Puzzle(:chief, 1).office
  times = List.filled_by(office.last_boarding + 1, tick => wording.time(tick))
  cars = List.filled_by(office.shaft.car_count(), car => wording.letter(car))
  choices = (times + cars + office.destinations(0).map(wording.destination)).join(" ").lower_ascii()
  expect choices.contains("9:09") and choices.contains("floor 6, missed")
  expect all.map(command => command.keys).filter(keys => choices.contains(keys)) == []
}
