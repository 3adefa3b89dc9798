// Two tabs wander among three cases, writing, erasing and undoing at random. There are few things
// to write, so a case is often changed and then changed back.
import random { Rng }
import test_tabs { BrowserTab, open_tab }
import ./notebook { Notebook }
import ./player { shown, store }

// Only Otto's and Pia's times are written.
type Times = (Text, Text)

const blank: Times = ("?", "?")

fn times_in(tab: BrowserTab) -> Times { (shown(tab, "Otto's time"), shown(tab, "Pia's time")) }

// `at` is the open case, and `books` has each case as this tab should show it.
data Player {
  tab: BrowserTab,
  at: Int = 0,
  books: List<Notebook<Times>> = List.filled(3, Notebook { now: blank }),
}

fn Player.play(edit self, edit rng: Rng) {
  times = copy @books[@at].now
  match rng.below(20) {
    0..=3 => {
      is_onward = @at == 0 or (@at == 1 and rng.below(2) == 0)
      @tab.click(if is_onward { "Next case" } else { "Previous case" })
      @at += if is_onward { 1 } else { -1 }
    }
    4..=7 => {
      @tab.press("ctrl+z")
      @books[@at].undo()
    }
    8..=10 => {
      @tab.press("ctrl+shift+z")
      @books[@at].redo()
    }
    11..=12 => {
      if times != blank { @tab.click("Erase all") }
      @books[@at].write(blank)
    }
    13..=15 => {
      time = "9:0{rng.below(2)}"
      @tab.type("Otto's time", time)
      @books[@at].write((time, times.1))
    }
    16..=18 => {
      time = "9:0{rng.below(2)}"
      @tab.type("Pia's time", time)
      @books[@at].write((times.0, time))
    }
    else => {
      @tab.reload()
      @books = @books.map(book => Notebook { now: book.now })
    }
  }
}

test "each case keeps its Undo and Redo, until a reload or another tab's change" with test_tabs {
  set_time_limit(120s)
  var rng = random.new(each(1..=3))
  var players = [Player { tab: open_tab("/") }, Player { tab: open_tab("/") }]
  for _ in 0..100 {
    // One tab does most of the work, so that its steps have time to pile up.
    (mover, other) = if rng.below(4) == 0 { (1, 0) } else { (0, 1) }
    at = players[mover].at
    players[mover].play(edit rng)
    now = copy players[mover].books[at].now
    if now != players[other].books[at].now { players[other].books[at] = Notebook { now } }

    for one in players {
      expect times_in(one.tab) == one.books[one.at].now
      one.books[one.at].expect_buttons_to_agree(one.tab)
    }
  }
}

// A frozen tab isn't told of saves, and any tab is told a moment late.
test "Undo and Redo keep another tab's work, even before this one has heard of it" with test_tabs {
  tab = open_tab("/")
  for time in ["9:00", "9:01"] { tab.type("Otto's time", time) }
  tab.click("Undo")
  theirs = `{"ledgers":{"junior-1":[{"boarded":0},{"boarded":5},{},{}]}}`
  store(tab, theirs, is_heard: false)
  if each(true, false) {
    for button in ["Next case", "Previous case"] { tab.click(button) }
  }

  tab.press(each("ctrl+z", "ctrl+shift+z"))
  expect times_in(tab) == ("9:00", "9:05")
  expect tab.is_disabled("Undo") and tab.is_disabled("Redo")
}
