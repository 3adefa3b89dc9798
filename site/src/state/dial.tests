import test_tabs { css, open_tab, wait }
import ../player { shown }

with test_tabs

test "the slider turns the loop" {
  tab = open_tab("/")
  expect tab.attribute(css(".cabin", text: "A"), "transform") == "translate(-60.0 -60.0)"
  tab.type("Turn the loop", "6")
  wait(2s)
  expect tab.texts(css(".clock")) == ["9:06"]
  expect tab.attribute(css(".cabin", text: "A"), "transform") == "translate(60.0 -180.0)"
  expect tab.attribute(css(".cabin", text: "G"), "transform") == "translate(-60.0 -60.0)"
}

test "the picture glides after the slider, unless the browser is set to reduce motion" {
  (tab, is_reduced) = (open_tab("/"), each(true, false))
  tab.set_reduced_motion(is_reduced)
  tab.type("Turn the loop", "6")
  wait(100ms)

  // That's level with floor 3, on the descending side.
  has_arrived = tab.attribute(css(".cabin", text: "A"), "transform") == "translate(60.0 -180.0)"
  expect has_arrived == is_reduced
}

test "the loop can't be turned past either end of the morning" {
  tab = open_tab("/")
  tab.click("A minute earlier")
  expect tab.texts(css(".clock")) == ["9:00"]
  tab.type("Turn the loop", "12")
  tab.click("A minute later")
  expect tab.texts(css(".clock")) == ["9:12"]
}

test "Play runs to the end, starts again from there, and gives way to the slider" {
  tab = open_tab("/")
  tab.type("Turn the loop", "10")
  tab.click("Play")
  wait(4s)
  expect tab.texts(css(".clock")) == ["9:12"]
  tab.click("Play")
  wait(1s)
  expect tab.texts(css(".clock")) == ["9:01"]
  tab.type("Turn the loop", "5")
  wait(3s)
  expect tab.texts(css(".clock")) == ["9:05"]
}

test "the clock follows a time that's picked, but not one that's undone or erased" {
  tab = open_tab("/")
  for time in ["9:03", "9:05"] {
    tab.type("Sami's time", time)
    expect tab.texts(css(".clock")) == [time]
  }

  tab.click("Undo")
  expect shown(tab, "Sami's time") == "9:03" and tab.texts(css(".clock")) == ["9:05"]
  tab.type("Sami's time", "?")
  expect tab.texts(css(".clock")) == ["9:05"]
}
