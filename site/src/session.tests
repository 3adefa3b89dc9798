// No claim reaches the page's state or its views, so this plays at random and reads the dossier
// back after each move.
import random { Rng }
import test_tabs { BrowserTab, css, open_tab }
import ./cast
import ./notebook { Notebook }
import ./player
import ./rules/card { Card }
import ./rules/choice { Choice, Field }
import ./rules/hint
import ./rules/journey { Journey }
import ./rules/ledger
import ./rules/marking { Mark }
import ./rules/notes { Standing }
import ./rules/objection
import ./rules/puzzle { Puzzle }
import ./rules/settling
import ./wording

type Move =
  | guess(clerk: Int, field: Field, ride: Journey)
  | blank(clerk: Int, field: Field)
  | strike(clerk: Int, choice: Choice)
  | take_hint
  | undo
  | redo
  | erase_all
  | reload
  | visit_next_case

// Hints come often, so that a session gets back to a closed case now and then.
fn any_move(puzzle: Puzzle, edit rng: Rng) -> Move {
  (clerk, field) = (rng.below(4), Field.all[rng.below(3)])
  rides = puzzle.office.journeys(clerk)
  offered = field.choices(puzzle.office, clerk)
  match rng.below(42) {
    0..=5 => :guess(clerk, field, rides[rng.below(rides.size)])
    6..=7 => :blank(clerk, field)
    8..=12 => :undo
    13..=15 => :redo
    16 => :erase_all
    17 => :reload
    18 => :visit_next_case
    19..=24 => :strike(clerk, offered[rng.below(offered.size)])
    25..=27 => :strike(clerk, field.of(puzzle.answer[clerk]))
    else => :take_hint
  }
}

fn play(tab: BrowserTab, puzzle: Puzzle, edit book: Notebook<List<Card>>, move: Move) {
  var cards = copy book.now
  match move {
    :guess(clerk, field, ride) => cards[clerk].fill(field, ride)
    :blank(clerk, field) => cards[clerk].erase(field)
    :strike(clerk, pressed) => {
      cards[clerk].toggle_strike(pressed)
      player.strike(tab, cast.name(clerk), [wording.choice(pressed)])
    }
    :take_hint => {
      found = hint.next(puzzle, cards) else return
      tab.click("Hint")
      if found is :lead(_, _) { tab.click("Tell me") }
      tab.click(if found is :lead(_, _) { "Write it in" } else { "Rub it out" })
      cards[found.clerk()] = found.followed(puzzle, cards)
    }
    :erase_all => {
      cards = ledger.blank(puzzle.office)
      if cards != book.now { tab.click("Erase all") }
    }
    :undo => {
      if book.undo() { tab.click("Undo") }
      return
    }
    :redo => {
      if book.redo() { tab.click("Redo") }
      return
    }
    :reload => {
      book = Notebook { now: cards }
      return tab.reload()
    }
    :visit_next_case => {
      tab.click("Next case")
      expect tab.count(css("select.blank")) == 12
      return tab.click("Previous case")
    }
  }

  if move is :guess(clerk, field, _) | :blank(clerk, field) {
    tab.type("{cast.name(clerk)}'s {field.name}", player.words_for(cards[clerk], field))
  }

  book.write(cards)
}

fn expect_to_show(tab: BrowserTab, puzzle: Puzzle, book: Notebook<List<Card>>) {
  (office, cards) = (puzzle.office, book.now)
  settled = settling.settled_journeys(office, cards)
  marks = marking.marks(office, puzzle.memories, cards)
  clerks = [0, 1, 2, 3]
  expect tab.texts(css(".route"))
    == clerks.map(clerk => wording.route(office, clerk, settled[clerk]))
  expect tab.texts(css(".objection")) == clerks.filter_map(
    clerk => wording.objection(office, clerk, try objection.to_card(office, cards, clerk))
  )

  for clerk, card in cards {
    expect player.filled_in(tab, cast.name(clerk))
      == Field.all.map(field => player.words_for(card, field))
  }

  expect_notes_to_show(tab, puzzle, cards)
  for mark in Mark.all {
    var marked = List<Text>()
    for at, memory in puzzle.memories {
      if marks[at] == mark { marked.push(wording.testimony(memory)) }
    }

    expect tab.texts(css(".memory.{mark.name} q")) == marked
  }

  riders = settled.count(ride => ride is not none)
  expect tab.texts(css(".tally")) == ["{riders} of 4 journeys settled"]
  expect tab.count(css(".rider:not(.unsettled)")) == riders
  expect tab.is_visible("Case closed") == puzzle.is_solved_by(cards)
  book.expect_buttons_to_agree(tab)
}

// A card's notes are open from when it's first struck on, until a reload or a change of case.
fn expect_notes_to_show(tab: BrowserTab, puzzle: Puzzle, cards: [Card]) {
  var summaries = List<Text>(), open = List<notes.Note>()
  for clerk, card in cards {
    is_open = tab.attribute("{cast.name(clerk)}'s notes", "aria-expanded") == "true"
    for field in Field.all {
      shown = notes.for_field(puzzle.office, clerk, card, field)
      if is_open {
        open.extend(shown)
      } else if not card.struck.is_empty() and not card.has(field) {
        summaries.push(wording.shortlist(field, having(:remaining, shown)))
      }
    }
  }

  expect tab.texts(css(".summary span")) == summaries
  for standing in Standing.all {
    expect tab.texts(css(".choice.{standing.name}")) == having(standing, open).map(wording.choice)
  }
}

fn having(standing: Standing, shown: [notes.Note]) -> List<Choice> {
  shown.filter(note => note.standing == standing).map(note => note.choice)
}

// Opening a tab is slow, so there are a few long sessions in place of many generated short ones.
test "the page keeps step with a plain notebook" with test_tabs {
  set_time_limit(120s)
  var rng = random.new(each(1..=8))
  (tab, puzzle) = (open_tab("/"), Puzzle(:junior, 1))
  player.solve_first_case(tab)
  tab.reload()
  var book = Notebook { now: puzzle.answer.map(Card.describing) }
  for _ in 0..50 {
    play(tab, puzzle, edit book, any_move(puzzle, edit rng))
    expect_to_show(tab, puzzle, book)
  }
}
