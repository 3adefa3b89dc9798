// What the page tests do as a player would.
import json
import test_tabs { BrowserTab, css }
import ./rules/card { Card }
import ./rules/choice { Field }
import ./wording

pub fn fill_in(tab: BrowserTab, name: Str, time: Str, car: Str, destination: Str) {
  tab.type("{name}'s time", time)
  tab.type("{name}'s car", car)
  tab.type("{name}'s destination", destination)
}

// The words that a field shows, such as "Floor 4, missed", or "?" while it's blank.
pub fn shown(tab: BrowserTab, field: Str) -> Text {
  [words] = tab.texts(field) else panic("there isn't just one field called {field}")
  words
}

// What a clerk's time, car and destination show.
pub fn filled_in(tab: BrowserTab, name: Str) -> List<Text> {
  ["time", "car", "destination"].map(field => shown(tab, "{name}'s {field}"))
}

// What a field should show for this card.
pub fn words_for(card: Card, field: Field) -> Text {
  words = match field {
    :time => card.boarded.map(tick => wording.time(tick))
    :car => card.car.map(car => wording.letter(car))
    :destination => card.destination.map(wording.destination)
  }

  words else "?"
}

// The first case's answer, worked out by hand from its memories.
pub fn solve_first_case(tab: BrowserTab) {
  fill_in(tab, "Rosa", "9:02", "C", "Floor 4")
  fill_in(tab, "Sami", "9:03", "C", "Floor 4, missed")
  fill_in(tab, "Pia", "9:05", "D", "Floor 4")
  fill_in(tab, "Otto", "9:01", "G", "Floor 1")
}

// Presses each of these choices in a clerk's notes, which it opens if they're shut.
pub fn strike(tab: BrowserTab, name: Str, choices: [Str]) {
  if tab.attribute("{name}'s notes", "aria-expanded") != "true" { tab.click("{name}'s notes") }
  for choice in choices {
    tab.click(css("#card-{name.lower_ascii()} .choice", text: choice))
  }
}

// The choices in a clerk's open notes that are "struck", "dimmed" or "remaining".
pub fn noted(tab: BrowserTab, name: Str, standing: Str) -> List<Text> {
  tab.texts(css("#card-{name.lower_ascii()} .choice.{standing}"))
}

// Turns the loop, and waits for the picture to catch up.
pub fn turn_to(tab: BrowserTab, tick: Int) {
  tab.type("Turn the loop", "{tick}")
  test_tabs.wait(2s)
}

// Saved work depends on this key, so the tests don't take it from the code.
const storage_key = "endless-elevator"

pub fn stored(tab: BrowserTab) -> Text? { tab.stored(:local, storage_key) }

// Replaces all that's saved, as another tab would. This tab is told unless `is_heard` is false.
pub fn store(tab: BrowserTab, saved: Str, is_heard: Bool = true) {
  tab.store(:local, storage_key, saved, is_heard: is_heard)
}

// Fills in a case's cards at a stroke, as another tab would, and empties every other case.
pub fn store_cards(tab: BrowserTab, slug: Str, cards: List<Card>) {
  store(tab, json.fill(`{"ledgers":{"SLUG":?}}`, cards).replace("SLUG", slug))
}
