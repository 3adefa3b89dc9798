import random
import ../case_id
import ./ledger
import ./level { Level }
import ./memory

test "hints finish a case, whichever right entries the player has already" (
  level: Level,
  number: u8,
  known: u32,
) {
  mystery = Puzzle(level, number)
  var cards = ledger.blank(mystery.office)
  for bit in 0..3 * level.clerks {
    if (known >> bit) & 1 == 1 {
      cards[bit / 3].fill(Field.all[bit % 3], mystery.answer[bit / 3])
    }
  }

  while next(mystery, cards) is some(:lead(step, trail)) {
    truth = mystery.answer[step.clerk]
    expect not cards[step.clerk].has(step.field) and step.clues.size <= level.max_clues
    if trail.last() is some(left) { expect left.all(ride => step.field.is_same(ride, truth)) }
    cards[step.clerk].fill(step.field, truth)
  }

  expect mystery.is_solved_by(cards)
}

test "hints alone finish every case that can be opened" {
  set_time_limit(10m)
  difficulty = each(Level.junior, Level.senior, Level.chief)
  for number in 1..=case_id.cases_per_level {
    mystery = Puzzle(difficulty, number)
    var cards = ledger.blank(mystery.office)
    while next(mystery, cards) is some(found) {
      expect found is :lead(step, _) and step.clues.size <= difficulty.max_clues
      cards[found.clerk()] = found.followed(mystery, cards)
    }

    expect mystery.is_solved_by(cards)
  }
}

test "a hint rubs out a wrong field of any kind, and nothing else" {
  mystery = Puzzle(:junior, 1)
  (clerk, field) = (each(0..4), each(Field.time, Field.car, Field.destination))
  (truth, rides) = (mystery.answer[clerk], mystery.office.journeys(clerk))
  var cards = mystery.answer.map(Card.describing)
  cards[clerk].fill(field, rides.filter(ride => not field.is_same(ride, truth))[0])
  found = next(mystery, cards) else panic("no hint")
  expect found == Hint.mistake(clerk, field)
  after = found.followed(mystery, cards)
  expect Field.all.filter(it => not after.has(it)) == [field] and after.allows(truth)
}

test "a wrong entry on any card comes before a wrong strike, which is lifted alone" {
  mystery = Puzzle(:junior, 1)
  field = each(Field.time, Field.car, Field.destination)
  var cards = ledger.blank(mystery.office)
  offered = field.choices(mystery.office, 0)
  for choice in offered { cards[0].toggle_strike(choice) }
  cards[3].write(:car(0))
  expect next(mystery, cards) == Hint.mistake(3, :car)

  cards[3].erase(:car)
  found = next(mystery, cards) else panic("no hint")
  expect found == Hint.wrong_strike(0, field)
  after = found.followed(mystery, cards)
  expect after.struck == offered.filter(it => it != field.of(mystery.answer[0]))
  expect not after.has(field)
}

test "hints finish a case from any entries and strikes, and keep just the right ones" (
  level: Level,
  number: u8,
  seed: Int,
) {
  mystery = Puzzle(level, number)
  var cards = ledger.blank(mystery.office), rng = random.new(seed)
  for _ in 0..rng.below(30 * level.clerks) {
    clerk = rng.below(level.clerks)
    offered = Field.all[rng.below(3)].choices(mystery.office, clerk)
    choice = offered[rng.below(offered.size)]
    if rng.below(12) == 0 { cards[clerk].write(choice) } else { cards[clerk].toggle_strike(choice) }
  }

  start = copy cards
  while next(mystery, cards) is some(found) {
    cards[found.clerk()] = found.followed(mystery, cards)
  }

  expect mystery.is_solved_by(cards)
  for clerk, truth in mystery.answer {
    expect cards[clerk].struck == start[clerk].struck.filter(it => not it.is_used_by(truth))
  }
}

// Strikes off each choice that one memory, by itself, leaves no room for.
fn weigh(mystery: Puzzle, clue: memory.Memory, edit cards: List<Card>) {
  options = deduction.options_for(mystery.office, cards)
  for clerk, rides in options {
    if not clue.concerns(clerk) { continue }
    left = deduction.narrow(mystery.office.shaft, options, clue, clerk, rides)
    for choice in Field.all.flat_map(field => rides.map(ride => field.of(ride))) {
      is_left = left.any(ride => choice.is_used_by(ride))
      if not (is_left or cards[clerk].struck.has(choice)) { cards[clerk].toggle_strike(choice) }
    }
  }
}

test "every case can be finished by striking off choices, one memory at a time" {
  set_time_limit(10m)
  difficulty = each(Level.junior, Level.senior, Level.chief)
  for number in 1..=case_id.cases_per_level {
    mystery = Puzzle(difficulty, number)
    var cards = ledger.blank(mystery.office)
    loop {
      before = copy cards
      for clue in mystery.memories { weigh(mystery, clue, edit cards) }
      if cards == before { break }
    }

    expect deduction.options_for(mystery.office, cards)
      == mystery.answer.map(ride => List.filled(1, ride))
  }
}
