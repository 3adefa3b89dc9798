// What the browser keeps: the cards of every case, and which case was opened last.
import json { Json }
import storage
import ../rules/card { Card }
import ./edits

// Cases are known here by their slugs.
data Drawer { last_case: Text = "", ledgers: Map<Text, List<Card>> = Map() }
Drawer is Json

fn read_drawer(text: Str) -> Drawer? {
  if json.try_decode<Drawer>(text) is some(whole) { return whole }

  // One value that can't be read mustn't cost the player their other cases.
  saved = json.parse(text) catch _ { return none }
  var found = Drawer { last_case: saved.at("last_case").as_text() else "" }
  members = saved.at("ledgers").as_object() else return none
  for member in members {
    found.ledgers[member.name] = member.value.decode<List<Card>>() catch _ { continue }
  }

  found
}

live slot = storage.slot(
  "endless-elevator",
  Drawer {},
  from_text: read_drawer,
  on.outside_change: edits.forget_stale_steps(),
)

pub live last_case = @slot.value.last_case

// These are as they were saved, so they may not belong to the case.
pub fn cards_of(slug: Str) -> List<Card>? { @slot.value.ledgers.get(slug) }

pub fn save_cards(slug: Str, cards: [Card]) { @slot.change(it => it.ledgers[slug] = cards) }

pub fn save_last_case(slug: Str) { @slot.change(it => it.last_case = slug) }

// Takes in any save of another tab's that this one hasn't yet been told of.
pub fn catch_up() { @slot.read_again() }
