import test_tabs { css, open_tab }
import ../player { fill_in, noted, shown, strike }

with test_tabs

test "erasing everything can be undone, and redone" {
  tab = open_tab("/")
  expect tab.is_disabled(each("Undo", "Redo", "Erase all"))
  fill_in(tab, "Rosa", "9:02", "C", "Floor 4")
  for (button, blanks) in [
    ("Erase all", 12), ("Undo", 9), ("Undo", 10), ("Redo", 9), ("Redo", 12),
  ] {
    tab.click(button)
    expect tab.count(css("select.blank")) == blanks
  }
}

test "a strike is kept with its case, and Erase all lifts it" {
  tab = open_tab("/")
  strike(tab, "Otto", ["9:00"])
  tab.click("Next case")
  expect tab.count(css(".summary")) == 0 and tab.is_disabled("Erase all")
  tab.click("Previous case")
  tab.reload()
  tab.click("Otto's notes")
  expect noted(tab, "Otto", "struck") == ["9:00"]
  tab.click("Erase all")
  expect noted(tab, "Otto", "struck") == [] and tab.is_disabled("Erase all")
  tab.click("Undo")
  expect noted(tab, "Otto", "struck") == ["9:00"]
}

test "Erase all can still be undone after a look at another case, which has its own Undo" {
  tab = open_tab("/")
  fill_in(tab, "Rosa", "9:02", "C", "Floor 4")
  tab.click("Erase all")
  tab.click("Senior")
  expect tab.is_disabled("Undo")
  tab.type("Otto's time", "9:00")
  tab.back()
  expect not tab.is_disabled("Undo")
  tab.click("Undo")
  expect tab.texts(css("#card-rosa .route")) == ["Floor 1 to 4, out at 9:05"]
  tab.forward()
  expect shown(tab, "Otto's time") == "9:00"
  tab.click("Undo")
  expect tab.count(css("select.blank")) == 18
}
