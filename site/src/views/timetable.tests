import test_tabs { css, open_tab }
import ../player { fill_in }

with test_tabs

// In the first case the loft's row is at y = 54, and floors 4 to 1 are at 110, 166, 222 and 278.
test "the timetable puts each car in its lane, and draws settled journeys along them" {
  tab = open_tab("/")
  fill_in(tab, "Sami", "9:03", "C", "Floor 4, missed")
  tab.click("Timetable")
  expect tab.attribute(css("#minute-3 .stop", text: "C"), "transform") == "translate(0 211)"
  expect tab.attribute(css("#minute-3 .stop", text: "G"), "transform") == "translate(0 233)"
  expect tab.count(css(".ribbon")) == 1
  expect tab.attribute(css("#ribbon-sami"), "points") == "167,211 202,155 236,99 271,54 306,121"
}

test "pointing at a car traces it, and a click turns the loop to that minute" {
  tab = open_tab("/")
  tab.click("Timetable")
  tab.hover(css("#minute-8 .stop", text: "C"))
  expect tab.texts(css(".stop.traced")) == List.filled(13, "C")
  tab.click(css("#minute-8 .stop", text: "C"))
  expect tab.texts(css(".clock")) == ["9:08"]
}

test "a car isn't still traced after the keyboard has left the timetable" {
  tab = open_tab("/")
  tab.click("Timetable")
  tab.hover(css("#minute-8 .stop", text: "C"))
  tab.press("left")
  tab.click("Timetable")
  expect tab.count(css(".traced")) == 0
}

test "a trace ends however the pointer and the car are parted" {
  tab = open_tab("/")
  tab.click("Chief")
  tab.click("Timetable")
  tab.hover(css("#minute-19 .stop", text: "C"))
  expect tab.count(css(".stop.traced", text: "C")) == 21
  match each("pointer", "picture", "case") {
    "pointer" => tab.hover("Hint")
    "picture" => {
      tab.press("left")
      tab.click("Timetable")
    }
    else => {
      tab.back()
      tab.hover("Hint")
    }
  }

  expect tab.count(css(".traced")) == 0
}
