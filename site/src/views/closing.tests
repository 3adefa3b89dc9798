import test_tabs { css, open_tab, wait }
import ../player { solve_first_case }

with test_tabs

test "the right answer closes the case, and a wrong one opens it again" {
  tab = open_tab("/")
  solve_first_case(tab)
  expect tab.count(css(".memory.fits")) == 6
  expect tab.texts(css(".report p")) == ["Sami went over the top, and came down the right way up."]
  tab.type("Rosa's destination", "Floor 3")
  expect tab.count(css(".closing")) == 0
  expect tab.count(css(".clashes")) == 2
  expect tab.texts(css(".progress strong")) == ["2 memories disagree"]
}

test "a closed case can be watched from the start, even while it's playing" {
  tab = open_tab("/")
  solve_first_case(tab)
  for _ in 0..2 {
    tab.click("Watch the morning")
    expect tab.texts(css(".clock")) == ["9:00"]
    wait(2s)
    expect tab.texts(css(".clock")) == ["9:02"]
  }
}
