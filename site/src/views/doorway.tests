import test_tabs { BrowserTab, css, open_tab, wait }
import ../player { fill_in, filled_in, noted, shown, strike, turn_to }
import ../windows

with test_tabs

test "walking a clerk through a ride fills in their card" {
  tab = open_tab("/")
  tab.click(css(".rider-rosa"))
  expect tab.texts(css(".picked h3")) == ["Rosa"]
  tab.click(css("#card-sami h3"))
  turn_to(tab, 3)
  expect tab.texts(css(".doorway button")) == ["Into C ▲", "Into G ▼", "Step out"]
  tab.click("Into C ▲")
  turn_to(tab, 5)
  tab.click("Step out")
  expect tab.texts(css(".picked .route")) == ["Floor 2 to 4, out at 9:05"]
  turn_to(tab, 7)
  tab.click("Step out")
  expect tab.texts(css(".picked .route")) == ["Floor 2 over the top to 4, out at 9:07"]
}

test "stepping in lifts both strikes, as one step of Undo, and striking one empties just its field" {
  tab = open_tab("/")
  strike(tab, "Rosa", ["9:02", "C"])
  turn_to(tab, 2)
  tab.click("Into C ▲")
  expect rosas_card(tab) == ("9:02", "C", [])
  tab.click("Undo")
  expect rosas_card(tab) == ("?", "?", ["9:02", "C"])
  tab.click("Redo")
  strike(tab, "Rosa", ["9:02"])
  expect rosas_card(tab) == ("?", "C", ["9:02"])
  tab.click("Undo")
  expect rosas_card(tab) == ("9:02", "C", [])
}

fn rosas_card(tab: BrowserTab) -> (Text, Text, List<Text>) {
  (shown(tab, "Rosa's time"), shown(tab, "Rosa's car"), noted(tab, "Rosa", "struck"))
}

test "stepping into another car keeps the destination, even one that the car is heading away from" {
  tab = open_tab("/")
  fill_in(tab, "Sami", "9:03", "C", "Floor 4, missed")
  turn_to(tab, 4)
  tab.click("Into H ▼")
  expect filled_in(tab, "Sami") == ["9:04", "H", "Floor 4, missed"]
  expect tab.texts(css("#card-sami .objection"))
    == ["That car is going the wrong way. Clerks set off toward their floor."]
  tab.click("Undo")
  expect tab.texts(css("#card-sami .route")) == ["Floor 2 over the top to 4, out at 9:07"]
}

test "stepping out lifts that destination's strike, and keeps the others" {
  tab = open_tab("/")
  strike(tab, "Rosa", ["9:00", "A", "Floor 4", "Floor 4, missed"])
  turn_to(tab, 2)
  tab.click("Into C ▲")
  turn_to(tab, 5)
  tab.click("Step out")
  expect tab.texts(css(".picked .route")) == ["Floor 1 to 4, out at 9:05"]
  expect noted(tab, "Rosa", "struck") == ["9:00", "A", "Floor 4, missed"]
}

test "nobody steps out before setting off, in the loft, or back at their own floor" {
  tab = open_tab("/")
  tab.type("Sami's time", "9:03")
  tab.click("Into C ▲")
  turn_to(tab, each(2, 3, 6, 9))
  expect tab.is_disabled("Step out")
}

test "no car is offered that's bound only for the loft, or that comes too late" {
  tab = open_tab("/")
  tab.click(css("#card-otto h3"))
  turn_to(tab, 5)
  expect tab.texts(css(".doorway button")) == ["Into A ▼", "Step out"]
  turn_to(tab, 6)
  expect tab.texts(css(".doorway button")) == ["Step out"]
}

test "nobody stays picked when a smaller case is opened" {
  tab = open_tab("/?case=chief-1")
  tab.click(css(each("#card-wim h3", "#card-otto h3")))
  expect tab.count(css(".picked")) == 1
  tab.click("Junior")
  expect tab.count(css(".picked")) == 0 and tab.count(css(".doorway button")) == 0
}

test "on a small phone, “Step out” keeps to the picture's side, and off the cards" {
  set_time_limit(120s)
  tab = windows.open("/", 667, 375)
  fill_in(tab, "Sami", "9:03", "C", "Floor 4, missed")
  turn_to(tab, 4)
  for (width, height) in [(568, 280), (844, 350), (320, 568), (667, 375)] {
    tab.resize(width, height)
    for button in ["Into D ▲", "Into H ▼", "Step out"] {
      expect windows.is_within(tab.bounding_box(button), tab.bounding_box(css(".stage")))
    }
  }

  tab.focus("Sami's car")
  tab.scroll_by(css("h1"), 0.0, tab.bounding_box("Sami's time").y - tab.bounding_box("Step out").y)
  wait(1s)
  expect (tab.bounding_box("Sami's time").y - tab.bounding_box("Step out").y).abs() < 1.0
  tab.finger_down("Sami's time", 2.0, 22.0)
  tab.finger_up()
  expect tab.is_focused("Sami's time") and shown(tab, "Sami's destination") == "Floor 4, missed"
  tab.press("escape")
  tab.tap("Step out")
  expect tab.texts(css(".picked .route")) == ["Floor 2 to 3, out at 9:04"]
}
