// The changes that the player makes to the open case's cards, and each case's Undo and Redo.
import ../rules/card { Card }
import ../rules/choice { Choice, Field }
import ../rules/ledger
import ../rules/worksheet { Worksheet }
import ./address
import ./desk
import ./drawer

// Each case's cards as this tab last left them, and its way back from there.
var sheets = Map<Text, Worksheet>()

pub live can_undo = @sheets.get(address.id.slug()) is some(sheet) and sheet.can_undo()
pub live can_redo = @sheets.get(address.id.slug()) is some(sheet) and sheet.can_redo()

// Every change to the cards is made here, to the open case alone, and saved.
fn work_on(make_change: fn(edit Worksheet)) {
  (slug, before) = (address.id.slug(), copy desk.cards)
  edit sheet = @sheets.get_or_insert(slug, Worksheet(before))
  make_change(edit sheet)
  changed = copy sheet.cards
  if changed != before { drawer.save_cards(slug, changed) }
}

// Changes a clerk's card, as one step of Undo.
pub fn replace_card(clerk: Int, card: Card) {
  var changed = copy desk.cards
  changed[clerk] = card
  work_on(it => it.change(changed))
}

pub fn write(clerk: Int, choices: [Choice]) {
  var card = copy desk.cards[clerk]
  for choice in choices { card.write(choice) }
  replace_card(clerk, card)
}

pub fn enter(clerk: Int, field: Field, entry: Choice?) {
  var card = copy desk.cards[clerk]
  card.enter(field, entry)
  replace_card(clerk, card)
}

pub fn toggle_strike(clerk: Int, choice: Choice) {
  var card = copy desk.cards[clerk]
  card.toggle_strike(choice)
  replace_card(clerk, card)
}

pub fn erase_all() {
  blank = ledger.blank(desk.office)
  work_on(it => it.change(blank))
}

// Keys in one field are one entry, until `end_typing` or some other change to the cards.
pub fn key_in(clerk: Int, field: Field, reached: Choice?) {
  work_on(it => it.key_in(clerk, field, reached))
}

pub fn end_typing() {
  for _, edit sheet in @sheets { sheet.end_typing() }
}

// The browser's Back and Forward change the case without moving the focus, so the field doesn't
// hear that the player has left it.
task end_typing_on_leaving {
  restart on address.id

  end_typing()
}

// Undo and Redo catch up first, since another tab's save may have made their steps stale.
pub fn undo() {
  drawer.catch_up()
  work_on(it => it.undo())
}

pub fn redo() {
  drawer.catch_up()
  work_on(it => it.redo())
}

// The drawer calls this when another tab has saved. Undo would erase that tab's work on the cases
// that it changed. The others are in no danger.
pub fn forget_stale_steps() {
  @sheets.retain((slug, sheet) => drawer.cards_of(slug) == sheet.cards)
}
