import test_tabs { css, open_tab }
import ../player { turn_to }

with test_tabs

test "each level has its own building, and changing case rewinds the loop" {
  tab = open_tab("/?case=chief-7")
  expect (tab.count(css(".index-card")), tab.count(css(".cabin"))) == (8, 14)
  turn_to(tab, 20)
  tab.click("Senior")
  expect (tab.count(css(".index-card")), tab.count(css(".cabin"))) == (6, 12)
  expect tab.texts(css(".clock")) == ["9:00"]
  tab.click("Previous case")
  expect tab.address() == "/?case=senior-6" and tab.texts(css("h2")) == ["Case 6"]
}

test "the cases come round again, and changing case keeps the picture and the case's number" {
  tab = open_tab("/")
  tab.click("Timetable")
  turn_to(tab, 5)
  tab.click("Previous case")
  expect tab.address() == "/?case=junior-500"
  expect tab.is_visible(css(".timetable")) and tab.texts(css(".clock")) == ["9:00"]
  tab.click("Senior")
  expect tab.address() == "/?case=senior-500"
  tab.click("Next case")
  expect tab.address() == "/?case=senior-1"
}

test "an address that names no case opens the first" {
  expect open_tab("/?case=chief-0").address() == "/?case=junior-1"
}
