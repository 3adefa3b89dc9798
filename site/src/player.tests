// What the page tests do as a player would.
import json
import test_tabs { BrowserTab, css }
import ./rules/ledger { Entry }

pub fn fill_in(tab: BrowserTab, name: Str, time: Str, car: Str, destination: Str) {
  tab.type("{name}'s time", time)
  tab.type("{name}'s car", car)
  tab.type("{name}'s destination", destination)
}

// The first case's answer, worked out by hand from its memories.
pub fn solve_first_case(tab: BrowserTab) {
  fill_in(tab, "Rosa", "9:02", "C", "Floor 4")
  fill_in(tab, "Sami", "9:03", "C", "Floor 4, missed")
  fill_in(tab, "Pia", "9:05", "D", "Floor 4")
  fill_in(tab, "Otto", "9:01", "G", "Floor 1")
}

// Presses each of these choices in a clerk's notes, which it opens if they're shut.
pub fn strike(tab: BrowserTab, name: Str, choices: [Str]) {
  if tab.attribute("{name}'s notes", "aria-expanded") != "true" { tab.click("{name}'s notes") }
  for choice in choices {
    tab.click(css("#card-{name.lower_ascii()} .choice", text: choice))
  }
}

// The choices in a clerk's open notes that are "struck", "dimmed" or "remaining".
pub fn noted(tab: BrowserTab, name: Str, standing: Str) -> List<Text> {
  tab.texts(css("#card-{name.lower_ascii()} .choice.{standing}"))
}

// Turns the loop, and waits for the picture to catch up.
pub fn turn_to(tab: BrowserTab, tick: Int) {
  tab.type("Turn the loop", "{tick}")
  test_tabs.wait(2s)
}

// Fills in a case's cards at a stroke, as another tab would, and empties every other case.
pub fn store_cards(tab: BrowserTab, slug: Str, entries: List<Entry>) {
  saved = json.fill(`{"ledgers":{"SLUG":?}}`, entries).replace("SLUG", slug)
  tab.store(:local, "endless-elevator", saved)
}
