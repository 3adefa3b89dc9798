// The case that's open, and what the player has written about it. The address says which case that
// is, and the browser keeps the player's entries and strikes for every case.
import json { Json }
import router
import storage
import extra/undo { History }
import ../case_id { CaseId }
import ../rules/deduction
import ../rules/faint { Rides }
import ../rules/ledger { Choice, Entry, Field }
import ../rules/puzzle { Puzzle }
import ../rules/verdict

// Cases are known here by their slugs.
data Drawer { last_case: Text = "", ledgers: Map<Text, List<Entry>> = Map() }
Drawer is Json

fn read_drawer(text: Str) -> Drawer? {
  if json.try_decode<Drawer>(text) is some(whole) { return whole }

  // One value that can't be read mustn't cost the player their other cases.
  saved = json.parse(text) catch _ { return none }
  var found = Drawer { last_case: saved.at("last_case").as_text() else "" }
  members = saved.at("ledgers").as_object() else return none
  for member in members {
    found.ledgers[member.name] = member.value.decode<List<Entry>>() catch _ { continue }
  }

  found
}

var history = History<List<Entry>>.new()

// The entries as this tab last left them, which is where its history leads back from.
var last_written = List<Entry>()

live drawer = storage.slot(
  "endless-elevator",
  Drawer {},
  from_text: read_drawer,
  on.outside_change: clear_stale_history(),
)

pub live id = CaseId.parse(router.query("case") else @drawer.value.last_case) else CaseId {}
pub live mystery = Puzzle(@id.level, @id.number)
pub live office = @mystery.office

pub live entries = ledger.restore(@office, @drawer.value.ledgers.get(@id.slug()) else [])
pub live options = deduction.options_for(@office, @entries)
pub live verdicts = verdict.marks(@office, @mystery.memories, @entries)
pub live settled = ledger.settled_journeys(@office, @entries)
pub live rides = Rides(@office, @entries)
pub live settled_count = @settled.count(ride => ride is not none)
pub live is_blank = @entries == ledger.blank(@office)
pub live is_solved = @mystery.is_solved_by(@entries)
pub live can_undo = @history.can_undo()
pub live can_redo = @history.can_redo()

pub fn open(other: CaseId) {
  if other != @id { router.push("?case={other.slug()}") }
}

// Putting the case in the address also keeps it open here when another tab moves on.
task follow_case {
  restart on @id

  slug = @id.slug()
  @history.clear()
  @drawer.change(it => it.last_case = copy slug)
  if router.query("case") != slug { router.replace("?case={slug}") }
}

// Changes a clerk's card, as one step of Undo.
pub fn replace_entry(clerk: Int, entry: Entry) {
  var changed = copy @entries
  @history.change(edit changed, it => it[clerk] = entry)
  save(changed)
}

pub fn write(clerk: Int, choices: [Choice]) {
  var entry = copy @entries[clerk]
  for choice in choices { entry.write(choice) }
  replace_entry(clerk, entry)
}

pub fn erase(clerk: Int, field: Field) {
  var entry = copy @entries[clerk]
  entry.erase(field)
  replace_entry(clerk, entry)
}

pub fn toggle_strike(clerk: Int, choice: Choice) {
  var entry = copy @entries[clerk]
  entry.toggle_strike(choice)
  replace_entry(clerk, entry)
}

pub fn erase_all() {
  @history.record(@entries)
  save(ledger.blank(@office))
}

pub fn go_back() {
  var changed = copy @entries
  if @history.undo(edit changed) { save(changed) }
}

pub fn go_forward() {
  var changed = copy @entries
  if @history.redo(edit changed) { save(changed) }
}

// Undo would erase another tab's work on this case. Its work on other cases is in no danger.
fn clear_stale_history() {
  if @entries != @last_written { @history.clear() }
}

fn save(changed: List<Entry>) {
  @last_written = changed
  slug = @id.slug()
  @drawer.change(it => it.ledgers[slug] = changed)
}
