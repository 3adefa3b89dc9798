// What to tell a player who's stuck.
import ./card { Card }
import ./choice { Choice, Field }
import ./deduction { Step }
import ./journey { Journey }
import ./puzzle { Puzzle }
import ./solver { Solver }

// `trail` has the journeys that are left after each of the step's memories in turn. A wrong strike
// is known only by its field, since the choice would be the answer.
pub type Hint =
  | mistake(clerk: Int, field: Field)
  | wrong_strike(clerk: Int, field: Field)
  | lead(step: Step, trail: List<List<Journey>>)

pub fn Hint.clerk(self) -> Int {
  match self {
    :mistake(clerk, _) | :wrong_strike(clerk, _) => clerk
    :lead(step, _) => step.clerk
  }
}

spec fn has_mistake(puzzle: Puzzle, cards: [Card]) -> Bool {
  any clerk, card in cards {
    any field: Field { card.is_wrong(field, puzzle.answer[clerk]) }
  }
}

spec fn has_wrong_strike(puzzle: Puzzle, cards: [Card]) -> Bool {
  any clerk, card in cards {
    any choice in card.struck { choice.is_used_by(puzzle.answer[clerk]) }
  }
}

spec fn agrees_with(puzzle: Puzzle, cards: [Card], cited: [Int], morning: [Journey]) -> Bool {
  morning.size == cards.size
    and deduction.bears_out(puzzle.office.shaft, puzzle.memories, cited, morning)
    and every clerk, ride in morning {
      puzzle.office.permits(clerk, ride) and cards[clerk].allows(ride)
    }
}

// A wrong entry comes first, and then a wrong strike, since anything that's deduced from them would
// be wrong too.
pub fn next(puzzle: Puzzle, cards: [Card]) -> Hint? {
  require cards.size == puzzle.answer.size
  claim (result is some(:mistake(_, _))) == has_mistake(puzzle, cards)
  claim if result is some(:mistake(clerk, field)) {
    0 <= clerk < cards.size and cards[clerk].is_wrong(field, puzzle.answer[clerk])
  }

  claim (result is some(:wrong_strike(_, _)))
    == (has_wrong_strike(puzzle, cards) and not has_mistake(puzzle, cards))
  claim if result is some(:wrong_strike(clerk, field)) {
    0 <= clerk < cards.size and cards[clerk].struck.has(field.of(puzzle.answer[clerk]))
  }

  claim if result is some(:lead(step, _)) {
    0 <= step.clerk < cards.size
      and not cards[step.clerk].has(step.field)
      and step.cited.size <= puzzle.max_cited
  }

  // The cards and the memories that it cites are enough, with no need for the rest or a guess.
  claim if result is some(:lead(step, _)) {
    every morning: List<Journey> {
      if agrees_with(puzzle, cards, step.cited, morning) {
        step.field.is_same(morning[step.clerk], puzzle.answer[step.clerk])
      }
    }
  }

  // The hint's reasoning never rules out what really happened.
  claim if result is some(:lead(step, trail)) {
    trail.size == step.cited.size and every rides in trail { rides.has(puzzle.answer[step.clerk]) }
  }

  // And it ends with just the right value.
  claim if result is some(:lead(step, trail)) and trail.last() is some(rides) {
    every ride in rides { step.field.is_same(ride, puzzle.answer[step.clerk]) }
  }

  // Nothing that's struck is listed as left.
  claim if result is some(:lead(step, trail)) {
    every rides in trail {
      every ride in rides { cards[step.clerk].allows(ride) }
    }
  }

  if first_mistake(puzzle, cards) is some(found) { return found }
  if first_wrong_strike(puzzle, cards) is some(found) { return found }

  search = Solver(puzzle.office, puzzle.memories, cards, puzzle.max_cited)
  step = try search.easiest_step()
  prove search.leaves_open(step.cited, puzzle.answer)
  trail = List.filled_by(step.cited.size, at => search.narrowed(step.clerk, step.cited[..at + 1]))
  :lead(step, trail)
}

fn first_mistake(puzzle: Puzzle, cards: [Card]) -> Hint? {
  require cards.size == puzzle.answer.size
  claim (result is none) == not has_mistake(puzzle, cards)
  claim if result is some(found) {
    found is :mistake(clerk, field)
      and 0 <= clerk < cards.size
      and cards[clerk].is_wrong(field, puzzle.answer[clerk])
  }

  for clerk, card in cards {
    for field in Field.all {
      truth = field.of(puzzle.answer[clerk])
      if card.has(field) and not card.is_written(truth) { return :mistake(clerk, field) }
    }
  }

  none
}

fn first_wrong_strike(puzzle: Puzzle, cards: [Card]) -> Hint? {
  require cards.size == puzzle.answer.size
  claim (result is none) == not has_wrong_strike(puzzle, cards)
  claim if result is some(found) {
    found is :wrong_strike(clerk, field)
      and 0 <= clerk < cards.size
      and cards[clerk].struck.has(field.of(puzzle.answer[clerk]))
  }

  for clerk, card in cards {
    for field in Field.all {
      if card.struck.has(field.of(puzzle.answer[clerk])) { return :wrong_strike(clerk, field) }
    }
  }

  none
}

// Rubs out the mistake, or writes in the deduction, on the card of the clerk whom the hint is
// about.
pub fn Hint.followed(self, puzzle: Puzzle, cards: [Card]) -> Card {
  var card = cards[@clerk()]
  match self {
    :mistake(_, field) => card.erase(field)
    :wrong_strike(clerk, field) => card.lift(field.of(puzzle.answer[clerk]))
    :lead(step, _) => card.fill(step.field, puzzle.answer[step.clerk])
  }

  card
}

// Following a hint never writes in a wrong entry or loses a right one, and always gets somewhere.
pub proof fn hints_do_no_harm(puzzle: Puzzle, cards: [Card]) {
  require cards.size == puzzle.answer.size
  claim if next(puzzle, cards) returns some(found) {
    (before, after) = (cards[found.clerk()], found.followed(puzzle, cards))
    truth = puzzle.answer[found.clerk()]
    after != before and every field: Field {
      (if after.is_wrong(field, truth) { before.is_wrong(field, truth) })
        and (if is_right(before, field, truth) { is_right(after, field, truth) })
    }
  }
}

// Nor does it strike anything off. The only strike that it lifts is a wrong one that it points to.
pub proof fn hints_keep_right_strikes(puzzle: Puzzle, cards: [Card], choice: Choice) {
  require cards.size == puzzle.answer.size
  claim if next(puzzle, cards) returns some(found) {
    (before, after) = (cards[found.clerk()], found.followed(puzzle, cards))
    is_blamed = found == Hint.wrong_strike(found.clerk(), choice.field())
      and choice.is_used_by(puzzle.answer[found.clerk()])
    after.struck.has(choice) == (before.struck.has(choice) and not is_blamed)
  }
}

spec fn is_right(card: Card, field: Field, truth: Journey) -> Bool {
  card.has(field) and not card.is_wrong(field, truth)
}
