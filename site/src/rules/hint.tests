import ../case_id
import ./level { Level }

test "hints finish a case, whichever right entries the player has already" (
  level: Level,
  number: u8,
  known: u32,
) {
  mystery = Puzzle(level, number)
  var entries = ledger.blank(mystery.office)
  for bit in 0..3 * level.clerks {
    if (known >> bit) & 1 == 1 {
      entries[bit / 3].fill(Field.all[bit % 3], mystery.answer[bit / 3])
    }
  }

  while next(mystery, entries) is some(:lead(step, trail)) {
    truth = mystery.answer[step.clerk]
    expect not entries[step.clerk].has(step.field) and step.clues.size <= level.max_clues
    if trail.last() is some(left) { expect left.all(ride => step.field.is_same(ride, truth)) }
    entries[step.clerk].fill(step.field, truth)
  }

  expect mystery.is_solved_by(entries)
}

test "hints alone finish every case that can be opened" {
  set_time_limit(10m)
  difficulty = each(Level.junior, Level.senior, Level.chief)
  for number in 1..=case_id.cases_per_level {
    mystery = Puzzle(difficulty, number)
    var entries = ledger.blank(mystery.office)
    while next(mystery, entries) is some(found) {
      expect found is :lead(step, _) and step.clues.size <= difficulty.max_clues
      entries[found.clerk()] = found.followed(mystery, entries)
    }

    expect mystery.is_solved_by(entries)
  }
}

test "a hint rubs out a wrong field of any kind, and nothing else" {
  mystery = Puzzle(:junior, 1)
  (clerk, field) = (each(0..4), each(Field.time, Field.car, Field.destination))
  (truth, rides) = (mystery.answer[clerk], mystery.office.journeys(clerk))
  var entries = mystery.answer.map(Entry.describing)
  entries[clerk].fill(field, rides.filter(ride => not field.is_same(ride, truth))[0])
  found = next(mystery, entries) else panic("no hint")
  expect found == Hint.mistake(clerk, field)
  after = found.followed(mystery, entries)
  expect Field.all.filter(it => not after.has(it)) == [field] and after.allows(truth)
}
