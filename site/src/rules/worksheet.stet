// One case's cards, with the steps that Undo and Redo go through.
import extra/undo { History }
import ./card { Card }
import ./choice { Choice, Field }

// The keys that are being pressed in a field. `before` has the cards from before the first.
data Typing { clerk: Int, field: Field, before: List<Card> }

// Typing only joins the history when it ends, so keys that come back to where they began are no
// step, and cost no Redo.
pub type Worksheet {
  pub readonly cards: List<Card>,
  history: History<List<Card>> = History.new(),
  typing: Typing? = none,
}
  claim @history.max_steps > 0
  claim if @typing is some(keys) { differ_only_in(keys.before, @cards, keys.clerk, keys.field) }

// Whether every field but this one has the same entry and the same strikes in both.
spec fn differ_only_in(a: [Card], b: [Card], clerk: Int, field: Field) -> Bool {
  a.size == b.size and every at in 0..a.size {
    every choice: Choice {
      if at != clerk or choice.field() != field {
        a[at].is_written(choice) == b[at].is_written(choice)
          and a[at].struck.has(choice) == b[at].struck.has(choice)
      }
    }
  }
}

pub fn Worksheet.new(take cards: List<Card>) -> Worksheet { Worksheet { cards } }

// Makes any change but a key's, as one step of Undo.
pub fn Worksheet.change(edit self, changed: [Card]) {
  claim @cards == changed and @typing is none

  @end_typing()
  @history.change(edit @cards, it => it = changed)
}

// It's none unless this is the field that's being typed in.
fn Worksheet.typing_in(self, clerk: Int, field: Field) -> read Typing? {
  if @typing is some(keys) and keys.clerk == clerk and keys.field == field { keys } else { none }
}

// The cards that the next key in this field starts from.
fn Worksheet.before_keys(self, clerk: Int, field: Field) -> List<Card> {
  claim if @typing is none { result == @cards }

  if @typing_in(clerk, field) is some(keys) { keys.before } else { @cards }
}

// A key has taken the field to this choice, or to none for a blank. That takes the place of
// whatever the keys before it had reached.
pub fn Worksheet.key_in(edit self, clerk: Int, field: Field, reached: Choice?) {
  require 0 <= clerk < @cards.size
  require if reached is some(choice) { choice.field() == field }
  claim differ_only_in(old @cards, @cards, clerk, field)
  claim every choice: Choice {
    if choice.field() == field { @cards[clerk].is_written(choice) == (reached == choice) }
  }

  // However many keys there are, the strikes are those from before the first, less this choice's.
  spec before = old @before_keys(clerk, field)
  claim @before_keys(clerk, field) == before
  claim every choice: Choice {
    @cards[clerk].struck.has(choice) == (before[clerk].struck.has(choice) and reached != choice)
  }

  if @typing_in(clerk, field) is none { @end_typing() }
  var changed = @before_keys(clerk, field)
  @typing = Typing { clerk, field, before: changed }
  changed[clerk].enter(field, reached)
  @cards = changed
}

pub fn Worksheet.end_typing(edit self) {
  claim @cards == old @cards and @typing is none

  keys = @typing.take() else return
  if keys.before != @cards { @history.record(keys.before) }
}

fn Worksheet.has_typed(self) -> Bool { @typing is some(keys) and keys.before != @cards }

pub fn Worksheet.can_undo(self) -> Bool { @has_typed() or @history.can_undo() }

pub fn Worksheet.can_redo(self) -> Bool { not @has_typed() and @history.can_redo() }

pub fn Worksheet.undo(edit self) {
  // One Undo takes back all of the keys.
  claim if old @typing is some(keys) and keys.before != old @cards { @cards == keys.before }

  @end_typing()
  @history.undo(edit @cards)
}

pub fn Worksheet.redo(edit self) {
  // With nothing to redo, the cards don't change, and so the typing goes on.
  if not @can_redo() { return }
  @end_typing()
  @history.redo(edit @cards)
}
