// The browser changes a field at every key. This mixes keys at random with everything else that
// can change a card or move the focus, and compares the card with what the player meant.
import random { Rng }
import test_tabs { BrowserTab, open_tab }
import ./notebook { Notebook }
import ./player
import ./rules/card { Card }
import ./rules/choice { Choice, Field }
import ./rules/ledger
import ./rules/puzzle { Puzzle }
import ./wording

const rosa = 2

// `book` has Rosa's card. While keys are being pressed in a field, `typing` has the book from
// before the first of them.
data Model { book: Notebook<Card>, typing: (Field, Notebook<Card>)? = none }

fn Model.pick(edit self, field: Field, choice: Choice?) {
  var card = copy @book.now
  if choice is some(chosen) { card.write(chosen) } else { card.erase(field) }
  @book.write(card)
}

// The list starts with "?", at -1.
fn position(card: Card, offered: [Choice]) -> Int {
  offered.find_where(choice => card.is_written(choice)) else -1
}

fn press_key(tab: BrowserTab, edit model: Model, field: Field, offered: [Choice], key: Str) {
  at = position(model.book.now, offered)
  reached = match key {
    "down" => min(at + 1, offered.size - 1)
    "up" => max(at - 1, -1)
    "end" => offered.size - 1
    else => -1
  }

  tab.press_in("Rosa's {field.name}", key)
  if model.typing is some((typed, before)) and typed == field {
    model.book = copy before
  } else {
    model.typing = (field, model.book)
  }

  model.pick(field, offered.get(reached))
}

fn play(tab: BrowserTab, edit model: Model, field: Field, offered: [Choice], edit rng: Rng) {
  choice = offered[rng.below(offered.size)]
  match rng.below(24) {
    0..=1 => {
      if model.book.now.is_written(choice) { return }
      tab.type("Rosa's {field.name}", wording.choice(choice))
      model.pick(field, choice)
    }
    2 => {
      player.strike(tab, "Rosa", [wording.choice(choice)])
      var card = copy model.book.now
      card.toggle_strike(choice)
      model.book.write(card)
    }
    3..=5 => {
      tab.press("ctrl+z")
      if not model.book.undo() { return }
    }
    6..=7 => {
      tab.press("ctrl+shift+z")
      if not model.book.redo() { return }
    }
    8..=9 => tab.focus("Rules")
    10 => return tab.press(">")
    else => {
      keys = ["down", "down", "down", "up", "up", "home", "end"]
      return press_key(tab, edit model, field, offered, keys[rng.below(keys.size)])
    }
  }

  model.typing = none
}

test "keys in one field do just what picking their last choice would have" with test_tabs {
  set_time_limit(120s)
  var rng = random.new(each(1..=3))
  office = Puzzle(:junior, 1).office
  offers = Field.all.map(field => field.choices(office, rosa))
  var cards = ledger.blank(office)
  for choice in offers.flat_map(offered => offered) { cards[rosa].toggle_strike(choice) }
  var model = Model { book: Notebook { now: cards[rosa] } }
  tab = open_tab("/")
  player.store_cards(tab, "junior-1", cards)
  tab.click("Rosa's notes")

  for step in 0..60 {
    at = step / 10 % 3
    play(tab, edit model, Field.all[at], offers[at], edit rng)
    card = model.book.now
    expect player.filled_in(tab, "Rosa") == Field.all.map(field => player.words_for(card, field))
    expect player.noted(tab, "Rosa", "struck")
      == offers.flat_map(offered => offered.filter(it => card.struck.has(it))).map(wording.choice)
    model.book.expect_buttons_to_agree(tab)
  }
}
