import test_tabs { css, open_tab }
import ../player { fill_in, solve_first_case }

with test_tabs

test "a memory is ticked once the entries bear it out, and crossed once they contradict it" {
  tab = open_tab("/")
  expect tab.count(css(".memory.open")) == 6
  tab.type("Rosa's car", "B")
  expect tab.texts(css(".clashes q"))
    == ["I had to let car C go, as Rosa and Sami filled it. I took the next."]

  // This isn't Sami's real journey, but it does take four minutes.
  fill_in(tab, "Sami", "9:00", "J", "Floor 4, missed")
  expect tab.texts(css(".fits q")) == ["My whole ride took 4 minutes."]
}

test "an impossible entry doesn't cross out other clerks' memories" {
  tab = open_tab("/")
  solve_first_case(tab)
  tab.type("Rosa's car", "A")
  expect tab.count(css(".clashes")) == 0
  expect tab.count(css(".memory.open")) == 3
}
