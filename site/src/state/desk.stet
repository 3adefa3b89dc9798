// The case that's open, and what the player has written about it. The address says which case that
// is, and the browser keeps the player's entries and strikes for every case.
import json { Json }
import router
import storage
import ../case_id { CaseId }
import ../rules/card { Card }
import ../rules/choice { Choice, Field }
import ../rules/deduction
import ../rules/faint { Rides }
import ../rules/ledger
import ../rules/puzzle { Puzzle }
import ../rules/settling
import ../rules/verdict
import ../rules/worksheet { Worksheet }

// Cases are known here by their slugs.
data Drawer { last_case: Text = "", ledgers: Map<Text, List<Card>> = Map() }
Drawer is Json

fn read_drawer(text: Str) -> Drawer? {
  if json.try_decode<Drawer>(text) is some(whole) { return whole }

  // One value that can't be read mustn't cost the player their other cases.
  saved = json.parse(text) catch _ { return none }
  var found = Drawer { last_case: saved.at("last_case").as_text() else "" }
  members = saved.at("ledgers").as_object() else return none
  for member in members {
    found.ledgers[member.name] = member.value.decode<List<Card>>() catch _ { continue }
  }

  found
}

// Each case's cards as this tab last left them, and its way back from there.
var sheets = Map<Text, Worksheet>()

live drawer = storage.slot(
  "endless-elevator",
  Drawer {},
  from_text: read_drawer,
  on.outside_change: clear_stale_histories(),
)

pub live id = CaseId.parse(router.query("case") else @drawer.value.last_case) else CaseId {}
pub live mystery = Puzzle(@id.level, @id.number)
pub live office = @mystery.office

pub live cards = ledger.restore(@office, @drawer.value.ledgers.get(@id.slug()) else [])
pub live options = deduction.options_for(@office, @cards)
pub live verdicts = verdict.marks(@office, @mystery.memories, @cards)
pub live settled = settling.settled_journeys(@office, @cards)
pub live rides = Rides(@office, @cards)
pub live settled_count = @settled.count(ride => ride is not none)
pub live is_blank = @cards == ledger.blank(@office)
pub live is_solved = @mystery.is_solved_by(@cards)
pub live can_undo = @sheets.get(@id.slug()) is some(sheet) and sheet.can_undo()
pub live can_redo = @sheets.get(@id.slug()) is some(sheet) and sheet.can_redo()

pub fn open(other: CaseId) {
  if other != @id { router.push("?case={other.slug()}") }
}

// Putting the case in the address also keeps it open here when another tab moves on.
task follow_case {
  restart on @id

  slug = @id.slug()
  end_typing()
  @drawer.change(it => it.last_case = copy slug)
  if router.query("case") != slug { router.replace("?case={slug}") }
}

// Changes a clerk's card, as one step of Undo.
pub fn replace_card(clerk: Int, card: Card) {
  var changed = copy @cards
  changed[clerk] = card
  work_on(it => it.change(changed))
}

pub fn write(clerk: Int, choices: [Choice]) {
  var card = copy @cards[clerk]
  for choice in choices { card.write(choice) }
  replace_card(clerk, card)
}

pub fn enter(clerk: Int, field: Field, entry: Choice?) {
  var card = copy @cards[clerk]
  card.enter(field, entry)
  replace_card(clerk, card)
}

pub fn toggle_strike(clerk: Int, choice: Choice) {
  var card = copy @cards[clerk]
  card.toggle_strike(choice)
  replace_card(clerk, card)
}

// Keys in one field are one entry, until `end_typing` or some other change to the cards.
pub fn key_in(clerk: Int, field: Field, reached: Choice?) {
  work_on(it => it.key_in(clerk, field, reached))
}

pub fn end_typing() {
  for _, edit sheet in @sheets { sheet.end_typing() }
}

pub fn erase_all() {
  blank = ledger.blank(@office)
  work_on(it => it.change(blank))
}

// These two first take in any save of another tab's that this one hasn't yet been told of.
pub fn go_back() {
  @drawer.read_again()
  work_on(it => it.undo())
}

pub fn go_forward() {
  @drawer.read_again()
  work_on(it => it.redo())
}

// Undo would erase another tab's work on the cases that it changed. The others are in no danger.
fn clear_stale_histories() {
  saved = @drawer.value.ledgers
  @sheets.retain((slug, sheet) => saved.get(slug) == sheet.cards)
}

// Every change to the cards is made here, to the open case alone, and saved.
fn work_on(make_change: fn(edit Worksheet)) {
  (slug, before) = (@id.slug(), copy @cards)
  edit sheet = @sheets.get_or_insert(slug, Worksheet(before))
  make_change(edit sheet)
  changed = copy sheet.cards
  if changed != before { @drawer.change(it => it.ledgers[slug] = changed) }
}
