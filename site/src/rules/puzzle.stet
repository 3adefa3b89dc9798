// A case for the player to solve.
import random
import ./capacity
import ./card { Card }
import ./choice { Field }
import ./deduction
import ./journey { Journey }
import ./ledger
import ./level { Level }
import ./marking
import ./memory { Memory }
import ./notes
import ./objection
import ./office { Office }
import ./rush
import ./selection
import ./settling
import ./shaft { Shaft }
import ./solver { Solver }

pub type Puzzle {
  pub readonly office: Office,
  pub readonly memories: List<Memory>,
  pub readonly answer: List<Journey>,
  pub readonly max_cited: Int,
}
  // The answer keeps the elevator's rules, and nobody misremembers it.
  claim deduction.explains(@office, @memories, @answer)
  claim capacity.is_within_capacity(@answer.map(ride => some(ride)))
  // A player who finds a morning that fits every memory is never told that it's the wrong one.
  claim every morning: List<Journey> {
    if deduction.explains(@office, @memories, morning) { morning == @answer }
  }

// The same level and number always give the same case.
pub fn Puzzle.new(level: Level, number: Int) -> Puzzle {
  var rng = random.stream(number, Int(level))
  shaft = Shaft { floors: level.floors }
  answer = rush.invent(level, edit rng)
  homes = answer.map(ride => shaft.height(ride.car, ride.boarded))
  office = Office { shaft, homes, last_boarding: level.last_boarding }
  memories = selection.choose(office, answer, level.max_cited, edit rng)
  Puzzle.checked(office, memories, answer, level.max_cited) else panic("the case isn't fair")
}

// It's none unless the answer is true, and can be deduced from `max_cited` memories at a time.
pub fn Puzzle.checked(
  office: Office,
  memories: [Memory],
  answer: [Journey],
  max_cited: Int,
) -> Puzzle? {
  if not is_explanation(office, memories, answer) { return none }

  riders = answer.map(ride => some(ride))
  if capacity.without_crowds(riders) != riders { return none }

  var attempt = Solver(office, memories, ledger.blank(office), max_cited)
  steps = attempt.run()
  if steps.any(step => step.cited.size > max_cited) { return none }
  if not deduction.leads_to(office, memories, steps, answer) { return none }
  Puzzle { office, memories, answer, max_cited }
}

fn is_explanation(office: Office, memories: [Memory], morning: [Journey]) -> Bool {
  claim result == deduction.explains(office, memories, morning)

  if morning.size != office.clerk_count() { return false }
  for clerk, ride in morning {
    if not office.permits(clerk, ride) { return false }
  }

  memories.all(memory => memory.is_true(office.shaft, morning))
}

pub fn Puzzle.is_solved_by(self, cards: [Card]) -> Bool {
  claim result
    == (cards.size == @answer.size and every clerk, ride in @answer {
      cards[clerk].boarded == ride.boarded
        and cards[clerk].car == ride.car
        and cards[clerk].destination == ride.destination
    })

  if cards.size != @answer.size { return false }
  for clerk, ride in @answer {
    if not cards[clerk].describes(ride) { return false }
  }

  true
}

// The player can only go by the rules and the memories, so the case closes on just those mornings
// that fit them all.
pub proof fn closes_on_any_explanation(puzzle: Puzzle, morning: [Journey]) {
  require morning.size == puzzle.answer.size
  claim if every clerk, ride in morning { puzzle.office.permits(clerk, ride) } {
    puzzle.is_solved_by(morning.map(Card.describing))
      == deduction.explains(puzzle.office, puzzle.memories, morning)
  }
}

// A closed case shows the whole answer in the picture.
pub proof fn a_closed_case_is_all_settled(puzzle: Puzzle, cards: [Card]) {
  require cards.size == puzzle.answer.size
  claim if settling.settled_journeys(puzzle.office, cards) returns settled {
    puzzle.is_solved_by(cards) == (settled == puzzle.answer.map(ride => some(ride)))
  }
}

// A player who has written and struck nothing wrong never sees a cross, and a closed case is all
// ticks.
pub proof fn right_entries_are_never_crossed(puzzle: Puzzle, cards: [Card]) {
  require cards.size == puzzle.answer.size
  require every clerk, card in cards { card.allows(puzzle.answer[clerk]) }
  claim if marking.marks(puzzle.office, puzzle.memories, cards) returns marks {
    every mark in marks {
      mark != :clashes and if puzzle.is_solved_by(cards) { mark == :fits }
    }
  }
}

// Nor do they see an objection, however many blanks are left.
pub proof fn right_entries_are_never_objected_to(puzzle: Puzzle, cards: [Card], clerk: Int) {
  require 0 <= clerk < cards.size and cards.size == puzzle.answer.size
  require every at, card in cards { card.allows(puzzle.answer[at]) }
  claim if objection.to_card(puzzle.office, cards, clerk) returns found { found is none }

  objection.possible_mornings_are_never_objected_to(puzzle.office, cards, puzzle.answer, clerk)
}

// And each of the clerk's true choices is in the notes, neither dimmed nor struck.
pub proof fn true_choices_remain(puzzle: Puzzle, card: Card, clerk: Int, field: Field) {
  require 0 <= clerk < puzzle.answer.size
  require card.allows(puzzle.answer[clerk])
  claim if notes.for_field(puzzle.office, clerk, card, field) returns shown {
    spec truth = field.of(puzzle.answer[clerk])
    (any note in shown { note.choice == truth }) and every note in shown {
      if note.choice == truth { note.standing == :remaining }
    }
  }
}
