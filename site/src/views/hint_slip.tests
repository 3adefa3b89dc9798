import test_tabs { css, open_tab }
import ../player { fill_in, noted, shown, strike }

with test_tabs

test "a hint first says where to look, then gives the answer, and then writes it in" {
  tab = open_tab("/")
  tab.click("Hint")
  expect tab.texts(css(".hint h3")) == ["You can work out Pia's car."]
  expect tab.texts(css(".hint p"))
    == ["Rosa and Sami were in car C, just ahead of Pia's, as it left Pia's floor."]
  expect tab.texts(css(".cited q"))
    == ["I had to let car C go, as Rosa and Sami filled it. I took the next."]
  tab.click("Tell me")
  expect tab.texts(css(".hint strong")) == ["That leaves only car D."]
  tab.click("Write it in")
  expect shown(tab, "Pia's car") == "D" and tab.count(css(".hint")) == 0
  tab.click("Undo")
  expect tab.count(css("select.blank")) == 12
}

test "a hint that needs two memories shows what each one leaves" {
  tab = open_tab("/?case=junior-2")
  fill_in(tab, "Otto", "9:03", "D", "Floor 4, missed")
  fill_in(tab, "Pia", "9:04", "J", "?")
  fill_in(tab, "Rosa", "9:03", "D", "Floor 3")
  fill_in(tab, "Sami", "9:05", "E", "Floor 3")
  tab.click("Hint")
  tab.click("Tell me")
  expect tab.texts(css(".hint strong"))
    == ["That leaves floor 1, floor 2 or floor 3.", "That leaves only floor 1."]
}

test "a hint that needs no memory shows what the card leaves" {
  tab = open_tab("/")
  fill_in(tab, "Rosa", "9:02", "?", "?")
  tab.click("Hint")
  tab.click("Tell me")
  expect tab.texts(css(".hint h3")) == ["You can work out Rosa's car."]
  expect tab.texts(css(".hint strong")) == ["That leaves only car C."]
  expect tab.has_text(css(".hint p"), "Turn the loop, and watch floor 1.")
  expect tab.count(css(".cited")) == 0
}

test "a hint points out a wrong entry before anything else, and rubs out only that" {
  tab = open_tab("/")
  fill_in(tab, "Rosa", "9:02", "C", "Floor 3")
  tab.click("Hint")
  expect tab.texts(css(".hint h3")) == ["Rosa's destination isn't right."]
  tab.click("Rub it out")
  expect tab.count(css("#card-rosa .blank")) == 1 and shown(tab, "Rosa's destination") == "?"
}

test "a hint goes when it's dismissed, an entry changes or another case is opened" {
  tab = open_tab("/")
  tab.type("Rosa's car", "C")
  tab.click("Hint")
  tab.click("Tell me")
  tab.click(each("Dismiss the hint", "Undo", "Next case", "Chief"))
  expect tab.count(css(".hint")) == 0
  tab.click("Hint")
  expect tab.is_visible("Tell me")
}

test "a hint reasons from the strikes" {
  tab = open_tab("/")
  strike(tab, "Sami", ["Floor 1", "Floor 3", "Floor 4", "Floor 1, missed", "Floor 3, missed"])
  tab.click("Hint")
  expect tab.texts(css(".hint h3")) == ["You can work out Sami's destination."]
  expect tab.texts(css(".hint p"))
    == ["The card has enough on it already. See what remains in its notes."]
  expect tab.count(css(".cited")) == 0
  tab.click("Tell me")
  expect tab.texts(css(".hint strong")) == ["That leaves only floor 4 (missed)."]
  tab.click("Write it in")
  expect shown(tab, "Sami's destination") == "Floor 4, missed"
    and noted(tab, "Sami", "struck").size == 5
}

// Without the strike, the first memory leaves floor 2 as well.
test "a hint doesn't list a struck choice as left" {
  tab = open_tab("/?case=junior-2")
  fill_in(tab, "Otto", "9:03", "D", "Floor 4, missed")
  fill_in(tab, "Pia", "9:04", "J", "?")
  fill_in(tab, "Rosa", "9:03", "D", "Floor 3")
  fill_in(tab, "Sami", "9:05", "E", "Floor 3")
  strike(tab, "Pia", ["Floor 2"])
  tab.click("Hint")
  tab.click("Tell me")
  expect tab.texts(css(".hint strong"))
    == ["That leaves floor 1 or floor 3.", "That leaves only floor 1."]
}

test "a hint points to a wrong entry and then to a wrong strike, without giving the choice away" {
  tab = open_tab("/")
  strike(tab, "Rosa", ["9:00", "9:02"])
  tab.type("Otto's car", "J")
  for words in ["Otto's car isn't right.", "Rosa's true time has been struck."] {
    tab.click("Hint")
    expect tab.texts(css(".hint .words")) == [words]
    tab.click("Rub it out")
  }

  expect noted(tab, "Rosa", "struck") == ["9:00"] and tab.count(css("select.blank")) == 12
}

test "a hint stays while the notes are opened, and goes when a strike is made or lifted" {
  tab = open_tab("/")
  strike(tab, "Rosa", ["9:00"])
  tab.click("Hint")
  tab.click("Otto's notes")
  expect tab.count(css(".hint")) == 1
  strike(tab, "Rosa", [each("9:00", "9:01")])
  expect tab.count(css(".hint")) == 0
}

test "hints alone close the hardest kind of case" {
  set_time_limit(120s)
  tab = open_tab("/?case=chief-1")
  for _ in 0..24 {
    for button in ["Hint", "Tell me", "Write it in"] { tab.click(button) }
  }

  expect tab.is_visible("Case closed") and tab.is_disabled("Hint")
  expect tab.count(css(".memory.fits")) == tab.count(css(".memory"))
}
