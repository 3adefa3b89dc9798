import test_tabs { css, open_tab, wait }
import ../cast { Clerk }
import ../player { shown, solve_first_case, store_cards, stored }
import ../rules/card { Card }
import ../rules/puzzle { Puzzle }
import ../windows

with test_tabs

test "the right answer closes the case, and a wrong one opens it again" {
  tab = open_tab("/")
  solve_first_case(tab)
  expect tab.count(css(".memory.fits")) == 6
  expect tab.texts(css(".report p")) == ["Sami went over the top, and came down the right way up."]
  tab.type("Rosa's destination", "Floor 3")
  expect tab.count(css(".closing")) == 0
  expect tab.count(css(".clashes")) == 2
  expect tab.texts(css(".progress strong")) == ["2 memories disagree"]
}

test "a closed case can be watched from the start, even while it's playing" {
  tab = open_tab("/")
  solve_first_case(tab)
  for _ in 0..2 {
    tab.click("Watch the morning")
    expect tab.texts(css(".clock")) == ["9:00"]
    wait(2s)
    expect tab.texts(css(".clock")) == ["9:02"]
  }
}

test "a report that was put away comes back when a case next closes, or another closed one opens" {
  tab = open_tab("/")
  store_cards(tab, "junior-2", Puzzle(:junior, 2).answer.map(Card.describing))
  solve_first_case(tab)
  tab.click("Put the report away")
  expect not tab.is_visible("Case closed") and tab.count(css(".memory.fits")) == 6
  if each(true, false) {
    tab.click("Undo")
    expect shown(tab, "Otto's destination") == "?"
    tab.click("Redo")
  } else {
    tab.click("Next case")
  }

  expect tab.is_visible("Case closed")
}

test "on a small phone, the report comes into sight, and can be put away to get at the case" {
  set_time_limit(120s)
  (width, height) = each((375, 553), (360, 640), (667, 375))
  tab = windows.open("/?case=chief-1", width, height)
  var cards = Puzzle(:chief, 1).answer.map(Card.describing)
  cards[7].erase(:car)
  store_cards(tab, "chief-1", cards)
  for button in ["Hint", "Tell me", "Write it in"] { tab.click(button) }
  wait(1s)
  stamp = tab.bounding_box(css(".stamp", text: "Case closed"))
  expect windows.is_within(stamp, windows.whole(width, height))
  expect not stamp.overlaps(tab.bounding_box(css(".stage")))

  saved = stored(tab)
  tab.tap("Put the report away")
  expect stored(tab) == saved

  // These steps fail if anything is in the way.
  for who in Clerk.all {
    for part in ["h3", "ul", ".fields"] { tab.hover(css("#card-{who.name} {part}")) }
  }

  for button in ["Previous case", "Junior", "Senior", "Chief"] { tab.hover(button) }
  tab.tap("Erase all")
  expect tab.count(css("select.blank")) == 24
}
