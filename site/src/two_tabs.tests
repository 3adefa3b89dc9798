// Tabs share what's saved, but each has its own open case, and its own Undo and Redo.
import random { Rng }
import test_tabs { BrowserTab, css, open_tab }
import ./notebook { Notebook }
import ./player { fill_in, noted, shown, store, strike }

with test_tabs

test "two tabs share a ledger, and neither can undo the other's work" {
  (first, second) = (open_tab("/"), open_tab("/"))
  first.type("Rosa's time", "9:02")
  second.type("Rosa's car", "C")
  expect first.is_disabled("Undo")
  first.type("Rosa's destination", "Floor 4")
  expect second.texts(css(".tally")) == ["1 of 4 journeys settled"]
  second.click("Next case")
  expect first.texts(css("h2")) == ["Case 1"]
}

test "two tabs share their strikes, and neither can undo the other's" {
  (first, second) = (open_tab("/"), open_tab("/"))
  strike(first, "Rosa", ["9:00"])
  strike(open_tab("/?case=junior-2"), "Rosa", ["9:01"])
  expect not first.is_disabled("Undo")
  first.click("Hint")
  strike(second, "Rosa", ["C"])
  expect first.is_disabled("Undo") and first.count(css(".hint")) == 0
  expect noted(first, "Rosa", "struck") == ["9:00", "C"]
  first.type("Rosa's car", "C")
  expect noted(second, "Rosa", "struck") == ["9:00"] and second.is_disabled("Undo")
}

test "Erase all can still be undone after a link to another case is opened in a new tab" {
  tab = open_tab("/")
  fill_in(tab, "Rosa", "9:02", "C", "Floor 4")
  tab.click("Erase all")
  _ = open_tab("/?case=senior-3")
  tab.press("ctrl+z")
  expect tab.texts(css(".tally")) == ["1 of 4 journeys settled"]
}

test "another tab's change clears a case's Undo and Redo while a different case is open" {
  tab = open_tab("/")
  tab.type("Rosa's time", "9:02")
  tab.click("Next case")
  open_tab("/?case=junior-1").type("Pia's time", "9:05")
  tab.back()
  expect (shown(tab, "Rosa's time"), shown(tab, "Pia's time")) == ("9:02", "9:05")
  expect tab.is_disabled("Undo") and tab.is_disabled("Redo")
}

test "another tab clears Undo and Redo just when it changes this case's entries" {
  set_time_limit(120s)
  mine = open_tab("/")
  fill_in(mine, "Rosa", "9:02", "C", "Floor 4")
  mine.click("Undo")
  slug = each("junior-1", "junior-2", "senior-1")
  other = open_tab("/?case={slug}")
  (writes, erases, moves_on) = (each(false, true), each(false, true), each(false, true))
  if writes { other.type("Otto's car", "G") }
  if erases and not other.is_disabled("Erase all") { other.click("Erase all") }
  if moves_on { other.click("Next case") }

  is_changed = slug == "junior-1" and (writes or erases)
  expect (mine.is_disabled("Undo"), mine.is_disabled("Redo")) == (is_changed, is_changed)
}

// A frozen tab isn't told of saves, and any tab is told a moment late.
test "Undo and Redo keep another tab's work, even before this one has heard of it" {
  tab = open_tab("/")
  for time in ["9:00", "9:01"] { tab.type("Otto's time", time) }
  tab.click("Undo")
  theirs = `{"ledgers":{"junior-1":[{"boarded":0},{"boarded":5},{},{}]}}`
  store(tab, theirs, is_heard: false)
  if each(true, false) {
    for button in ["Next case", "Previous case"] { tab.click(button) }
  }

  tab.press(each("ctrl+z", "ctrl+shift+z"))
  expect times_in(tab) == ("9:00", "9:05")
  expect tab.is_disabled("Undo") and tab.is_disabled("Redo")
}

// The last test writes only Otto's and Pia's times, so a case is often changed and changed back.
type Times = (Text, Text)

const blank: Times = ("?", "?")

fn times_in(tab: BrowserTab) -> Times { (shown(tab, "Otto's time"), shown(tab, "Pia's time")) }

// `at` is the open case, and `books` has each case as this tab should show it.
data Player {
  tab: BrowserTab,
  at: Int = 0,
  books: List<Notebook<Times>> = List.filled(3, Notebook { now: blank }),
}

fn Player.play(edit self, edit rng: Rng) {
  times = copy @books[@at].now
  match rng.below(20) {
    0..=3 => {
      is_onward = @at == 0 or (@at == 1 and rng.below(2) == 0)
      @tab.click(if is_onward { "Next case" } else { "Previous case" })
      @at += if is_onward { 1 } else { -1 }
    }
    4..=7 => {
      @tab.press("ctrl+z")
      @books[@at].undo()
    }
    8..=10 => {
      @tab.press("ctrl+shift+z")
      @books[@at].redo()
    }
    11..=12 => {
      if times != blank { @tab.click("Erase all") }
      @books[@at].write(blank)
    }
    13..=15 => {
      time = "9:0{rng.below(2)}"
      @tab.type("Otto's time", time)
      @books[@at].write((time, times.1))
    }
    16..=18 => {
      time = "9:0{rng.below(2)}"
      @tab.type("Pia's time", time)
      @books[@at].write((times.0, time))
    }
    else => {
      @tab.reload()
      @books = @books.map(book => Notebook { now: book.now })
    }
  }
}

// Two tabs wander among three cases, writing, erasing and undoing at random.
test "each case keeps its Undo and Redo, until a reload or another tab's change" {
  set_time_limit(120s)
  var rng = random.new(each(1..=3))
  var players = [Player { tab: open_tab("/") }, Player { tab: open_tab("/") }]
  for _ in 0..100 {
    // One tab does most of the work, so that its steps have time to pile up.
    (mover, other) = if rng.below(4) == 0 { (1, 0) } else { (0, 1) }
    at = players[mover].at
    players[mover].play(edit rng)
    now = copy players[mover].books[at].now
    if now != players[other].books[at].now { players[other].books[at] = Notebook { now } }

    for one in players {
      expect times_in(one.tab) == one.books[one.at].now
      one.books[one.at].expect_buttons_to_agree(one.tab)
    }
  }
}
