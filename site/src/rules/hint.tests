import random
import ../case_id
import ./ledger
import ./level { Level }
import ./memory { Memory }

test "hints finish a case, whichever right entries the player has already" (
  level: Level,
  number: u8,
  known: u32,
) {
  puzzle = Puzzle(level, number)
  var cards = ledger.blank(puzzle.office)
  for bit in 0..3 * level.clerks {
    if (known >> bit) & 1 == 1 {
      cards[bit / 3].fill(Field.all[bit % 3], puzzle.answer[bit / 3])
    }
  }

  while next(puzzle, cards) is some(:lead(step, trail)) {
    truth = puzzle.answer[step.clerk]
    expect not cards[step.clerk].has(step.field) and step.cited.size <= level.max_cited
    if trail.last() is some(left) { expect left.all(ride => step.field.is_same(ride, truth)) }
    cards[step.clerk].fill(step.field, truth)
  }

  expect puzzle.is_solved_by(cards)
}

test "hints alone finish every case that can be opened" {
  set_time_limit(10m)
  difficulty = each(Level.junior, Level.senior, Level.chief)
  for number in 1..=case_id.cases_per_level {
    puzzle = Puzzle(difficulty, number)
    var cards = ledger.blank(puzzle.office)
    while next(puzzle, cards) is some(found) {
      expect found is :lead(step, _) and step.cited.size <= difficulty.max_cited
      cards[found.clerk()] = found.followed(puzzle, cards)
    }

    expect puzzle.is_solved_by(cards)
  }
}

test "a hint rubs out a wrong field of any kind, and nothing else" {
  puzzle = Puzzle(:junior, 1)
  (clerk, field) = (each(0..4), each(Field.time, Field.car, Field.destination))
  (truth, rides) = (puzzle.answer[clerk], puzzle.office.journeys(clerk))
  var cards = puzzle.answer.map(Card.describing)
  cards[clerk].fill(field, rides.filter(ride => not field.is_same(ride, truth))[0])
  found = next(puzzle, cards) else panic("no hint")
  expect found == Hint.mistake(clerk, field)
  after = found.followed(puzzle, cards)
  expect Field.all.filter(it => not after.has(it)) == [field] and after.allows(truth)
}

test "a wrong entry on any card comes before a wrong strike, which is lifted alone" {
  puzzle = Puzzle(:junior, 1)
  field = each(Field.time, Field.car, Field.destination)
  var cards = ledger.blank(puzzle.office)
  offered = field.choices(puzzle.office, 0)
  for choice in offered { cards[0].toggle_strike(choice) }
  cards[3].write(:car(0))
  expect next(puzzle, cards) == Hint.mistake(3, :car)

  cards[3].erase(:car)
  found = next(puzzle, cards) else panic("no hint")
  expect found == Hint.wrong_strike(0, field)
  after = found.followed(puzzle, cards)
  expect after.struck == offered.filter(it => it != field.of(puzzle.answer[0]))
  expect not after.has(field)
}

test "hints finish a case from any entries and strikes, and keep just the right ones" (
  level: Level,
  number: u8,
  seed: Int,
) {
  puzzle = Puzzle(level, number)
  var cards = ledger.blank(puzzle.office), rng = random.new(seed)
  for _ in 0..rng.below(30 * level.clerks) {
    clerk = rng.below(level.clerks)
    offered = Field.all[rng.below(3)].choices(puzzle.office, clerk)
    choice = offered[rng.below(offered.size)]
    if rng.below(12) == 0 { cards[clerk].write(choice) } else { cards[clerk].toggle_strike(choice) }
  }

  start = copy cards
  while next(puzzle, cards) is some(found) { cards[found.clerk()] = found.followed(puzzle, cards) }

  expect puzzle.is_solved_by(cards)
  for clerk, truth in puzzle.answer {
    expect cards[clerk].struck == start[clerk].struck.filter(it => not it.is_used_by(truth))
  }
}

// Strikes off each choice that one memory, by itself, leaves no room for.
fn weigh(puzzle: Puzzle, memory: Memory, edit cards: List<Card>) {
  options = deduction.options_for(puzzle.office, cards)
  for clerk, rides in options {
    if not memory.concerns(clerk) { continue }
    left = deduction.narrow(puzzle.office.shaft, options, memory, clerk, rides)
    for choice in Field.all.flat_map(field => rides.map(ride => field.of(ride))) {
      is_left = left.any(ride => choice.is_used_by(ride))
      if not (is_left or cards[clerk].struck.has(choice)) { cards[clerk].toggle_strike(choice) }
    }
  }
}

test "every case can be finished by striking off choices, one memory at a time" {
  set_time_limit(10m)
  difficulty = each(Level.junior, Level.senior, Level.chief)
  for number in 1..=case_id.cases_per_level {
    puzzle = Puzzle(difficulty, number)
    var cards = ledger.blank(puzzle.office)
    loop {
      before = copy cards
      for memory in puzzle.memories { weigh(puzzle, memory, edit cards) }
      if cards == before { break }
    }

    expect deduction.options_for(puzzle.office, cards)
      == puzzle.answer.map(ride => List.filled(1, ride))
  }
}
