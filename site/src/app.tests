import test_tabs { css, open_tab }
import ./player { fill_in, solve_first_case, turn_to }
import ./windows

with test_tabs

test "the first case tells where each clerk starts, and what they remember" {
  tab = open_tab("/")
  expect tab.has_text(css(".brief"), "Between 9:00 and 9:05, 4 clerks")
  expect tab.texts(css(".route")) == [4, 3, 1, 2].map(floor => "Steps in at floor {floor}")
  expect tab.texts(css("#card-pia .memory")) == [
    "It was 9:06 when I stepped out.",
    "I had to let car C go, as Rosa and Sami filled it. I took the next.",
  ]
  expect tab.count(css(".memory")) == 6
}

// Floor 3 is at y = -180, and floor 4 at -240.
test "the example in README.md works as it's told" {
  tab = open_tab("/")
  expect tab.address() == "/?case=junior-1"
  tab.type("Pia's car", "D")
  var heights = List<Text>()
  for tick in 0..=6 {
    turn_to(tab, tick)
    heights.push(tab.attribute(css(".cabin", text: "D"), "transform") else "nowhere")
  }

  expect heights.find_where(it => it.ends_with(" -180.0)")) == 5
    and heights[6].ends_with(" -240.0)")
  tab.type("Pia's time", "9:05")
  tab.type("Pia's destination", "Floor 4")
  expect tab.texts(css(".fits q")) == ["It was 9:06 when I stepped out."]
  expect tab.texts(css(".tally")) == ["1 of 4 journeys settled"]
}

test "filling in a card settles a journey, and blanking a field unsettles it" {
  tab = open_tab("/")
  fill_in(tab, "Sami", "9:03", "C", "Floor 4, missed")
  fill_in(tab, "Otto", "9:01", "G", "Floor 2, missed")
  fill_in(tab, "Rosa", "9:00", "A", "Floor 3")
  expect tab.texts(css(".tally")) == ["3 of 4 journeys settled"]
  expect tab.texts(css(".route")) == [
    "Floor 4 through the pit to 2, out at 9:07",
    "Steps in at floor 3",
    "Floor 1 to 3, out at 9:02",
    "Floor 2 over the top to 4, out at 9:07",
  ]
  tab.type(each("Sami's time", "Sami's car", "Sami's destination"), "?")
  expect tab.texts(css(".tally")) == ["2 of 4 journeys settled"]
}

test "a journey that the elevator couldn't make is explained, and isn't settled" {
  tab = open_tab("/")
  fill_in(tab, "Sami", "9:03", "A", "Floor 4")
  expect tab.texts(css(".objection")) == ["At 9:03 the cars at floor 2 are C and G, not A."]
  tab.type("Sami's car", "G")
  expect tab.has_text(css(".objection"), "going the wrong way")
  expect tab.texts(css(".tally")) == ["0 of 4 journeys settled"]
  tab.type("Sami's car", "C")
  tab.type("Rosa's car", "H")
  expect tab.texts(css(".objection"))
    == ["Car H doesn't leave floor 1 for another floor between 9:00 and 9:05."]
}

test "three clerks can't be put in one car" {
  tab = open_tab("/")
  solve_first_case(tab)
  fill_in(tab, "Pia", "9:04", "C", "Floor 4")
  expect tab.count(css(".objection", text: "That puts more than two clerks in one car.")) == 3
  expect tab.texts(css(".tally")) == ["1 of 4 journeys settled"]
}

test "the page fits a phone, and the slider stays in sight beside the last card" {
  set_time_limit(120s)
  tab = windows.open("/?case=senior-1", 360, 740, has_touch: false)
  tab.type("Ugo's car", "A")
  expect not tab.overflows_horizontally(css("html"))
  expect 0.0 < tab.bounding_box("Turn the loop").y < 740.0
}

test "the page stands up to being used at random" {
  set_time_limit(120s)
  open_tab("/").run_random_steps(80)
}
