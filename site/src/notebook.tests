// A plain model of Undo and Redo, for the page tests to compare the page with. It has to stay apart
// from rules/worksheet.stet, or one slip would change both.
import test_tabs { BrowserTab }

// `now` is what the player should have in front of them.
pub data Notebook<T> { now: T, past: List<T> = [], future: List<T> = [] }

pub fn Notebook.write<T: Equal + Owned>(edit self, take changed: T) {
  if changed == @now { return }
  @past.push(replace(edit @now, changed))
  @future.clear()
}

// These two return false if there's no step to take.
pub fn Notebook.undo(edit self) -> ignorable Bool {
  earlier = @past.pop() else return false
  @future.push(replace(edit @now, earlier))
  true
}

pub fn Notebook.redo(edit self) -> ignorable Bool {
  later = @future.pop() else return false
  @past.push(replace(edit @now, later))
  true
}

pub fn Notebook.expect_buttons_to_agree(self, tab: BrowserTab) {
  expect tab.is_disabled("Undo") == @past.is_empty()
  expect tab.is_disabled("Redo") == @future.is_empty()
}
