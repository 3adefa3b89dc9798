// Two tabs wander among three cases, writing, erasing and undoing at random. There are few things
// to write, so a case is often changed and then changed back.
import random { Rng }
import test_tabs { BrowserTab, open_tab }
import ./player { shown, store }

// Only Otto's and Pia's times are written.
type Times = (Text, Text)

const blank: Times = ("?", "?")

fn times_in(tab: BrowserTab) -> Times { (shown(tab, "Otto's time"), shown(tab, "Pia's time")) }

data Steps { past: List<Times> = [], future: List<Times> = [] }

// `at` is the open case, and `steps` has this tab's Undo and Redo for each.
data Player { tab: BrowserTab, at: Int = 0, steps: List<Steps> = List.filled(3, Steps {}) }

// Returns what the open case should then have.
fn Player.play(edit self, times: Times, edit rng: Rng) -> Times {
  var changed = times
  match rng.below(20) {
    0..=3 => {
      is_onward = @at == 0 or (@at == 1 and rng.below(2) == 0)
      @tab.click(if is_onward { "Next case" } else { "Previous case" })
      @at += if is_onward { 1 } else { -1 }
    }
    4..=7 => {
      @tab.press("ctrl+z")
      earlier = @steps[@at].past.pop() else return times
      @steps[@at].future.push(times)
      return earlier
    }
    8..=10 => {
      @tab.press("ctrl+shift+z")
      later = @steps[@at].future.pop() else return times
      @steps[@at].past.push(times)
      return later
    }
    11..=12 => {
      if times != blank { @tab.click("Erase all") }
      changed = blank
    }
    13..=15 => {
      changed.0 = "9:0{rng.below(2)}"
      @tab.type("Otto's time", changed.0)
    }
    16..=18 => {
      changed.1 = "9:0{rng.below(2)}"
      @tab.type("Pia's time", changed.1)
    }
    else => {
      @tab.reload()
      @steps = List.filled(3, Steps {})
    }
  }

  if changed != times { @steps[@at] = Steps { past: @steps[@at].past + [times] } }
  changed
}

test "each case keeps its Undo and Redo, until a reload or another tab's change" with test_tabs {
  set_time_limit(120s)
  var rng = random.new(each(1..=3))
  var players = [Player { tab: open_tab("/") }, Player { tab: open_tab("/") }]
  var cases = [blank, blank, blank]
  for _ in 0..100 {
    // One tab does most of the work, so that its steps have time to pile up.
    mover = if rng.below(4) == 0 { 1 } else { 0 }
    at = players[mover].at
    times = players[mover].play(cases[at], edit rng)
    if times != cases[at] { players[1 - mover].steps[at] = Steps {} }
    cases[at] = times

    for one in players {
      (tab, steps) = (one.tab, one.steps[one.at])
      expect times_in(tab) == cases[one.at]
      expect tab.is_disabled("Undo") == steps.past.is_empty()
      expect tab.is_disabled("Redo") == steps.future.is_empty()
    }
  }
}

// A frozen tab isn't told of saves, and any tab is told a moment late.
test "Undo and Redo keep another tab's work, even before this one has heard of it" with test_tabs {
  tab = open_tab("/")
  for time in ["9:00", "9:01"] { tab.type("Otto's time", time) }
  tab.click("Undo")
  theirs = `{"ledgers":{"junior-1":[{"boarded":0},{"boarded":5},{},{}]}}`
  store(tab, theirs, is_heard: false)
  if each(true, false) {
    for button in ["Next case", "Previous case"] { tab.click(button) }
  }

  tab.press(each("ctrl+z", "ctrl+shift+z"))
  expect times_in(tab) == ("9:00", "9:05")
  expect tab.is_disabled("Undo") and tab.is_disabled("Redo")
}
