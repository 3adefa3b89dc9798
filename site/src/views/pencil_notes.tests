import test_tabs { css, open_tab, wait }
import ../player { fill_in, noted, shown, strike }
import ../windows

with test_tabs

test "the notes offer just what the fields do" {
  tab = open_tab("/?case={each("junior-1", "chief-1")}")
  expect tab.count(css(".choice")) == 0
  tab.click("Pia's notes")
  expect tab.texts(css(".choice")) == tab.texts(css("#card-pia option")).filter(it => it != "?")
  tab.click(each("Pia's notes", "Next case"))
  expect tab.count(css(".choice")) == 0
}

test "strikes dim the choices that no remaining journey has, and fill in nothing" {
  tab = open_tab("/")
  tab.click("Rosa's notes")
  expect noted(tab, "Rosa", "dimmed") == ["G", "H", "I", "J"]
  strike(tab, "Rosa", ["9:00", "9:01", "9:04", "9:05"])
  expect noted(tab, "Rosa", "dimmed") == ["A", "B", "E", "F", "G", "H", "I", "J"]
  strike(tab, "Rosa", ["D"])
  expect noted(tab, "Rosa", "dimmed") == ["9:03", "A", "B", "E", "F", "G", "H", "I", "J"]
  expect noted(tab, "Rosa", "struck") == ["9:00", "9:01", "9:04", "9:05", "D"]
  expect noted(tab, "Rosa", "remaining")[..3] == ["9:02", "C", "Floor 2"]
  expect tab.count(css("select.blank")) == 12
  expect tab.texts(css(".tally")) == ["0 of 4 journeys settled"]
}

test "striking the lower floors dims the descending cars, and no time" {
  tab = open_tab("/")
  strike(tab, "Pia", ["Floor 1", "Floor 2", "Floor 1, missed", "Floor 2, missed"])
  expect noted(tab, "Pia", "dimmed") == ["E", "F", "G", "H"]
}

test "shut, a card with strikes shows what remains for each blank field" {
  tab = open_tab("/")
  summary = css(".summary span")
  tab.type("Otto's time", "9:01")
  strike(tab, "Rosa", ["9:00", "9:01", "9:04", "9:05"])
  expect tab.count(css(".summary")) == 0
  tab.click("Rosa's notes")
  expect tab.texts(summary) == ["9:02 or 9:03", "C or D", "6 destinations"]
  strike(tab, "Rosa", ["D"])
  tab.click("Rosa's notes")
  expect tab.texts(summary) == ["9:02", "C", "6 destinations"]
  tab.type("Rosa's car", "C")
  expect tab.texts(summary) == ["9:02", "6 destinations"]
  fill_in(tab, "Rosa", "9:02", "C", "Floor 4")
  expect tab.count(css(".summary")) == 0
}

test "shut, a card doesn't take a missed floor for the same destination" {
  tab = open_tab("/")
  strike(tab, "Pia", ["Floor 1", "Floor 2", "Floor 1, missed", "Floor 2, missed"])
  tab.click("Pia's notes")
  expect tab.texts(css(".summary span")) == ["6 times", "6 cars", "“Floor 4” or “Floor 4, missed”"]
}

test "strikes can cross a memory, and tick it" {
  tab = open_tab("/")
  strike(tab, "Sami", ["Floor 4, missed"])
  expect tab.texts(css(".clashes q")) == ["My whole ride took 4 minutes."]
  strike(tab, "Sami", ["Floor 4, missed"])
  strike(tab, "Sami", ["Floor 1", "Floor 3", "Floor 4", "Floor 1, missed", "Floor 3, missed"])
  expect tab.texts(css(".fits q")) == ["My whole ride took 4 minutes."]
}

test "notes that leave a clerk no journey are objected to, and mark no memory" {
  tab = open_tab("/")
  strike(tab, "Rosa", ["A", "B", "C", "D", "E", "F"])
  expect tab.texts(css(".objection")) == ["Rosa's notes leave no journey. Lift a strike."]
  expect tab.count(css(".memory.open")) == 6
  strike(tab, "Rosa", ["C"])
  expect tab.count(css(".objection")) == 0
}

test "notes that leave only a full car are objected to, and unsettle nobody" {
  tab = open_tab("/")
  fill_in(tab, "Rosa", "9:02", "C", "Floor 4")
  fill_in(tab, "Sami", "9:03", "C", "Floor 4, missed")
  tab.type("Pia's time", "9:04")
  expect tab.count(css(".objection")) == 0
  strike(tab, "Pia", ["I"])
  expect tab.texts(css("#card-pia .objection")) == ["That puts more than two clerks in one car."]
  expect tab.count(css(".objection")) == 1
  expect tab.texts(css(".tally")) == ["2 of 4 journeys settled"]
}

test "a dimmed choice can be struck, and writing it in a field lifts just its strike" {
  tab = open_tab("/")
  strike(tab, "Rosa", ["9:00", "J"])
  tab.type("Rosa's car", "J")
  expect shown(tab, "Rosa's car") == "J" and noted(tab, "Rosa", "struck") == ["9:00"]
  tab.type("Rosa's car", "?")
  expect noted(tab, "Rosa", "struck") == ["9:00"]
}

test "the keyboard strikes and lifts, and a screen reader hears how each choice stands" {
  tab = open_tab("/")
  key = each("enter", "space")
  tab.focus("Rosa's destination")
  for press in ["tab", key, "tab", key] { tab.press(press) }
  expect tab.is_focused("Strike Rosa's time 9:00")
  expect tab.attribute("Strike Rosa's time 9:00", "aria-pressed") == "true"
  expect tab.attribute("Strike Rosa's car A, already ruled out", "aria-pressed") == "false"
  expect tab.attribute("Strike Rosa's car B", "aria-pressed") == "false"
  tab.press(key)
  expect tab.attribute("Strike Rosa's time 9:00", "aria-pressed") == "false"
}

test "a Chief card's notes fit under the picture on a phone, and take a finger" {
  set_time_limit(120s)
  tab = windows.open("/?case=chief-1", 360, 740)
  tab.tap("Pia's notes")

  // A test scrolls in no time, and two instant taps on one spot would count as a double tap.
  wait(1s)
  tab.tap("Strike Pia's destination Floor 6, missed")
  expect noted(tab, "Pia", "struck") == ["Floor 6, missed"]
  expect not tab.overflows_horizontally(css("html"))
  expect tab.bounding_box(css("#card-pia .notes")).height
    <= 740.0 - tab.bounding_box(css(".stage")).height
  for choice in tab.texts(css(".choice")) {
    target = css(".choice", text: choice)
    box = tab.bounding_box(target)
    expect box.width >= 32.0 and box.height >= 32.0 and not tab.overflows_horizontally(target)
  }
}

test "an objection doesn't move the choice that brought it" {
  set_time_limit(120s)
  tab = windows.open("/", each(360, 1280), 800, has_touch: false)
  strike(tab, "Rosa", ["A", "B", "C", "D", "E"])
  depth = tab.bounding_box("Strike Rosa's car F").y - tab.bounding_box(css("#card-rosa")).y
  strike(tab, "Rosa", ["F"])
  expect tab.count(css(".objection")) == 1
  expect tab.bounding_box("Strike Rosa's car F").y - tab.bounding_box(css("#card-rosa")).y == depth
}
