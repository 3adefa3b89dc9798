import test_tabs { css, open_tab }
import ../player { solve_first_case, turn_to }

with test_tabs

test "a settled clerk waits, rides over the top in alarm, and steps out on the far side" {
  tab = open_tab("/")
  solve_first_case(tab)
  for (tick, place, gasps) in [
    (2, "-108.0 -120.0", 0), (3, "-47.5 -120.0", 0), (6, "12.5 -300.0", 1), (7, "133.0 -240.0", 0),
  ] {
    turn_to(tab, tick)
    expect tab.attribute(css(".rider-sami"), "transform") == "translate({place})"
    expect tab.count(css(".elevator .gasp")) == gasps
  }
}

test "a clerk with no destination stays behind, and a ticket follows their car while it could hold them" {
  tab = open_tab("/")
  tab.type("Rosa's time", "9:02")
  tab.type("Rosa's car", "C")
  turn_to(tab, 4)
  expect tab.count(css(".rider:not(.unsettled)")) == 0
  expect tab.attribute(css(".rider-rosa.unsettled"), "transform") == "translate(-108.0 -60.0)"
  expect tab.attribute(css(".ticket", text: "R?"), "transform") == "translate(-79.0 -228.0)"
  for (tick, tickets) in [(1, 0), (2, 1), (9, 1), (10, 0)] {
    turn_to(tab, tick)
    expect tab.count(css(".ticket")) == tickets
  }
}

test "an unsettled clerk waits on every side that leads somewhere" {
  tab = open_tab("/")
  expect tab.count(css(".rider-otto")) == 1 and tab.count(css(".rider-pia")) == 2
  solve_first_case(tab)
  expect tab.count(css(".rider:not(.unsettled)")) == 4 and tab.count(css(".unsettled")) == 0
}
