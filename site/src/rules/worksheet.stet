// One case's entries, with the steps that Undo and Redo go through.
import extra/undo { History }
import ./ledger { Choice, Entry, Field }

// The keys that are being pressed in a field. `before` has the entries from before the first.
data Typing { clerk: Int, field: Field, before: List<Entry> }

// Typing only joins the history when it ends, so keys that come back to where they began are no
// step, and cost no Redo.
pub type Worksheet {
  pub readonly entries: List<Entry>,
  history: History<List<Entry>> = History.new(),
  typing: Typing? = none,
}
  claim @history.max_steps > 0
  claim if @typing is some(keys) {
    differ_only_in(keys.before, @entries, keys.clerk, keys.field)
  }

// Whether every field but this one has the same entry and the same strikes in both.
spec fn differ_only_in(a: [Entry], b: [Entry], clerk: Int, field: Field) -> Bool {
  a.size == b.size and every card in 0..a.size {
    every choice: Choice {
      if card != clerk or choice.field() != field {
        a[card].is_written(choice) == b[card].is_written(choice)
          and a[card].struck.has(choice) == b[card].struck.has(choice)
      }
    }
  }
}

pub fn Worksheet.new(take entries: List<Entry>) -> Worksheet { Worksheet { entries } }

// Makes any change but a key's, as one step of Undo.
pub fn Worksheet.change(edit self, changed: [Entry]) {
  claim @entries == changed and @typing is none

  @end_typing()
  @history.change(edit @entries, it => it = changed)
}

// The entries that the next key in this field starts from.
fn Worksheet.before_keys(self, clerk: Int, field: Field) -> List<Entry> {
  claim if @typing is none { result == @entries }

  if @typing is some(keys) and keys.clerk == clerk and keys.field == field {
    keys.before
  } else {
    @entries
  }
}

// A key has taken the field to this choice, or to none for a blank. That takes the place of
// whatever the keys before it had reached.
pub fn Worksheet.key_in(edit self, clerk: Int, field: Field, reached: Choice?) {
  require 0 <= clerk < @entries.size
  require if reached is some(choice) { choice.field() == field }
  claim differ_only_in(old @entries, @entries, clerk, field)
  claim every choice: Choice {
    if choice.field() == field { @entries[clerk].is_written(choice) == (reached == choice) }
  }

  // However many keys there are, the strikes are those from before the first, less this choice's.
  spec before = old @before_keys(clerk, field)
  claim @before_keys(clerk, field) == before
  claim every choice: Choice {
    @entries[clerk].struck.has(choice) == (before[clerk].struck.has(choice) and reached != choice)
  }

  if not (@typing is some(keys) and keys.clerk == clerk and keys.field == field) { @end_typing() }
  var changed = @before_keys(clerk, field)
  @typing = Typing { clerk, field, before: changed }
  if reached is some(choice) { changed[clerk].write(choice) } else { changed[clerk].erase(field) }
  @entries = changed
}

pub fn Worksheet.end_typing(edit self) {
  claim @entries == old @entries and @typing is none

  keys = @typing.take() else return
  if keys.before != @entries { @history.record(keys.before) }
}

fn Worksheet.has_typed(self) -> Bool { @typing is some(keys) and keys.before != @entries }

pub fn Worksheet.can_undo(self) -> Bool { @has_typed() or @history.can_undo() }

pub fn Worksheet.can_redo(self) -> Bool { not @has_typed() and @history.can_redo() }

pub fn Worksheet.undo(edit self) {
  // One Undo takes back all of the keys.
  claim if old @typing is some(keys) and keys.before != old @entries { @entries == keys.before }

  @end_typing()
  @history.undo(edit @entries)
}

pub fn Worksheet.redo(edit self) {
  // With nothing to redo, the cards don't change, and so the typing goes on.
  if not @can_redo() { return }
  @end_typing()
  @history.redo(edit @entries)
}
