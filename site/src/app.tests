import test_tabs { css, open_tab, wait }
import ./player { fill_in, shown, solve_first_case }
import ./windows

with test_tabs

test "the slider turns the loop" {
  tab = open_tab("/")
  expect tab.attribute(css(".cabin", text: "A"), "transform") == "translate(-60.0 -60.0)"
  tab.type("Turn the loop", "6")
  wait(2s)
  expect tab.texts(css(".clock")) == ["9:06"]
  expect tab.attribute(css(".cabin", text: "A"), "transform") == "translate(60.0 -180.0)"
  expect tab.attribute(css(".cabin", text: "G"), "transform") == "translate(-60.0 -60.0)"
}

test "the loop can't be turned past either end of the morning" {
  tab = open_tab("/")
  tab.click("A minute earlier")
  expect tab.texts(css(".clock")) == ["9:00"]
  tab.type("Turn the loop", "12")
  tab.click("A minute later")
  expect tab.texts(css(".clock")) == ["9:12"]
}

test "Play runs to the end, starts again from there, and gives way to the slider" {
  tab = open_tab("/")
  tab.type("Turn the loop", "10")
  tab.click("Play")
  wait(4s)
  expect tab.texts(css(".clock")) == ["9:12"]
  tab.click("Play")
  wait(1s)
  expect tab.texts(css(".clock")) == ["9:01"]
  tab.type("Turn the loop", "5")
  wait(3s)
  expect tab.texts(css(".clock")) == ["9:05"]
}

test "the clock follows a time that's picked, but not one that's undone or erased" {
  tab = open_tab("/")
  for time in ["9:03", "9:05"] {
    tab.type("Sami's time", time)
    expect tab.texts(css(".clock")) == [time]
  }

  tab.click("Undo")
  expect shown(tab, "Sami's time") == "9:03" and tab.texts(css(".clock")) == ["9:05"]
  tab.type("Sami's time", "?")
  expect tab.texts(css(".clock")) == ["9:05"]
}

test "the picture glides after the slider, unless the browser is set to reduce motion" {
  (tab, is_reduced) = (open_tab("/"), each(true, false))
  tab.set_reduced_motion(is_reduced)
  tab.type("Turn the loop", "6")
  wait(100ms)

  // That's level with floor 3, on the descending side.
  has_arrived = tab.attribute(css(".cabin", text: "A"), "transform") == "translate(60.0 -180.0)"
  expect has_arrived == is_reduced
}

test "the first case tells where each clerk starts, and what they remember" {
  tab = open_tab("/")
  expect tab.has_text(css(".brief"), "Between 9:00 and 9:05, 4 clerks")
  expect tab.texts(css(".route")) == [4, 3, 1, 2].map(floor => "Steps in at floor {floor}")
  expect tab.texts(css("#card-pia .memory")) == [
    "It was 9:06 when I stepped out.",
    "I had to let car C go, as Rosa and Sami filled it. I took the next.",
  ]
  expect tab.count(css(".memory")) == 6
}

test "filling in a card settles a journey, and blanking a field unsettles it" {
  tab = open_tab("/")
  fill_in(tab, "Sami", "9:03", "C", "Floor 4, missed")
  fill_in(tab, "Otto", "9:01", "G", "Floor 2, missed")
  fill_in(tab, "Rosa", "9:00", "A", "Floor 3")
  expect tab.texts(css(".tally")) == ["3 of 4 journeys settled"]
  expect tab.texts(css(".route")) == [
    "Floor 4 through the pit to 2, out at 9:07",
    "Steps in at floor 3",
    "Floor 1 to 3, out at 9:02",
    "Floor 2 over the top to 4, out at 9:07",
  ]
  tab.type(each("Sami's time", "Sami's car", "Sami's destination"), "?")
  expect tab.texts(css(".tally")) == ["2 of 4 journeys settled"]
}

test "a journey that the elevator couldn't make is explained, and isn't settled" {
  tab = open_tab("/")
  fill_in(tab, "Sami", "9:03", "A", "Floor 4")
  expect tab.texts(css(".problem")) == ["At 9:03 the cars at floor 2 are C and G, not A."]
  tab.type("Sami's car", "G")
  expect tab.has_text(css(".problem"), "going the wrong way")
  expect tab.texts(css(".tally")) == ["0 of 4 journeys settled"]
  tab.type("Sami's car", "C")
  tab.type("Rosa's car", "H")
  expect tab.texts(css(".problem"))
    == ["Car H doesn't leave floor 1 for another floor between 9:00 and 9:05."]
}

test "three clerks can't be put in one car" {
  tab = open_tab("/")
  solve_first_case(tab)
  fill_in(tab, "Pia", "9:04", "C", "Floor 4")
  expect tab.count(css(".problem", text: "That puts more than two clerks in one car.")) == 3
  expect tab.texts(css(".tally")) == ["1 of 4 journeys settled"]
}

test "the page fits a phone, and the slider stays in sight beside the last card" {
  set_time_limit(120s)
  tab = windows.open("/?case=senior-1", 360, 740, has_touch: false)
  tab.type("Ugo's car", "A")
  expect not tab.overflows_horizontally(css("html"))
  expect 0.0 < tab.bounding_box("Turn the loop").y < 740.0
}

test "the page stands up to being used at random" {
  set_time_limit(120s)
  open_tab("/").run_random_steps(80)
}
