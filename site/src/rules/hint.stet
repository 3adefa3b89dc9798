// What to tell a player who's stuck.
import ./deduction { Step }
import ./journey { Journey }
import ./ledger { Choice, Entry, Field }
import ./puzzle { Puzzle }
import ./solver { Solver }

// `trail` has the journeys that are left after each of the step's memories in turn. A wrong strike
// is known only by its field, since the choice would be the answer.
pub type Hint =
  | mistake(clerk: Int, field: Field)
  | wrong_strike(clerk: Int, field: Field)
  | lead(step: Step, trail: List<List<Journey>>)

pub fn Hint.clerk(self) -> Int {
  match self {
    :mistake(clerk, _) | :wrong_strike(clerk, _) => clerk
    :lead(step, _) => step.clerk
  }
}

spec fn has_mistake(mystery: Puzzle, entries: [Entry]) -> Bool {
  any clerk, entry in entries {
    any field: Field { entry.is_wrong(field, mystery.answer[clerk]) }
  }
}

spec fn has_wrong_strike(mystery: Puzzle, entries: [Entry]) -> Bool {
  any clerk, entry in entries {
    any choice in entry.struck { choice.is_used_by(mystery.answer[clerk]) }
  }
}

spec fn agrees_with(mystery: Puzzle, entries: [Entry], clues: [Int], morning: [Journey]) -> Bool {
  morning.size == entries.size
    and deduction.bears_out(mystery.office.shaft, mystery.memories, clues, morning)
    and every clerk, ride in morning {
      mystery.office.permits(clerk, ride) and entries[clerk].allows(ride)
    }
}

// A wrong entry comes first, and then a wrong strike, since anything that's deduced from them would
// be wrong too.
pub fn next(mystery: Puzzle, entries: [Entry]) -> Hint? {
  require entries.size == mystery.answer.size
  claim (result is some(:mistake(_, _))) == has_mistake(mystery, entries)
  claim if result is some(:mistake(clerk, field)) {
    0 <= clerk < entries.size and entries[clerk].is_wrong(field, mystery.answer[clerk])
  }

  claim (result is some(:wrong_strike(_, _)))
    == (has_wrong_strike(mystery, entries) and not has_mistake(mystery, entries))
  claim if result is some(:wrong_strike(clerk, field)) {
    0 <= clerk < entries.size and entries[clerk].struck.has(field.of(mystery.answer[clerk]))
  }

  claim if result is some(:lead(step, _)) {
    0 <= step.clerk < entries.size
      and not entries[step.clerk].has(step.field)
      and step.clues.size <= mystery.max_clues
  }

  // The cards and the memories that it cites are enough, with no need for the rest or a guess.
  claim if result is some(:lead(step, _)) {
    every morning: List<Journey> {
      if agrees_with(mystery, entries, step.clues, morning) {
        step.field.is_same(morning[step.clerk], mystery.answer[step.clerk])
      }
    }
  }

  // The hint's reasoning never rules out what really happened.
  claim if result is some(:lead(step, trail)) {
    trail.size == step.clues.size and every rides in trail { rides.has(mystery.answer[step.clerk]) }
  }

  // And it ends with just the right value.
  claim if result is some(:lead(step, trail)) and trail.last() is some(rides) {
    every ride in rides { step.field.is_same(ride, mystery.answer[step.clerk]) }
  }

  // Nothing that's struck is listed as left.
  claim if result is some(:lead(step, trail)) {
    every rides in trail {
      every ride in rides { entries[step.clerk].allows(ride) }
    }
  }

  if first_mistake(mystery, entries) is some(found) { return found }
  if first_wrong_strike(mystery, entries) is some(found) { return found }

  search = Solver(mystery.office, mystery.memories, entries, mystery.max_clues)
  step = try search.easiest_step()
  prove search.leaves_open(step.clues, mystery.answer)
  trail = List.filled_by(step.clues.size, at => search.narrowed(step.clerk, step.clues[..at + 1]))
  :lead(step, trail)
}

fn first_mistake(mystery: Puzzle, entries: [Entry]) -> Hint? {
  require entries.size == mystery.answer.size
  claim (result is none) == not has_mistake(mystery, entries)
  claim if result is some(found) {
    found is :mistake(clerk, field)
      and 0 <= clerk < entries.size
      and entries[clerk].is_wrong(field, mystery.answer[clerk])
  }

  for clerk, entry in entries {
    for field in Field.all {
      truth = field.of(mystery.answer[clerk])
      if entry.has(field) and not entry.is_written(truth) { return :mistake(clerk, field) }
    }
  }

  none
}

fn first_wrong_strike(mystery: Puzzle, entries: [Entry]) -> Hint? {
  require entries.size == mystery.answer.size
  claim (result is none) == not has_wrong_strike(mystery, entries)
  claim if result is some(found) {
    found is :wrong_strike(clerk, field)
      and 0 <= clerk < entries.size
      and entries[clerk].struck.has(field.of(mystery.answer[clerk]))
  }

  for clerk, entry in entries {
    for field in Field.all {
      if entry.struck.has(field.of(mystery.answer[clerk])) { return :wrong_strike(clerk, field) }
    }
  }

  none
}

// Rubs out the mistake, or writes in the deduction, on the card of the clerk whom the hint is
// about.
pub fn Hint.followed(self, mystery: Puzzle, entries: [Entry]) -> Entry {
  var entry = entries[@clerk()]
  match self {
    :mistake(_, field) => entry.erase(field)
    :wrong_strike(clerk, field) => entry.lift(field.of(mystery.answer[clerk]))
    :lead(step, _) => entry.fill(step.field, mystery.answer[step.clerk])
  }

  entry
}

// Following a hint never writes in a wrong entry or loses a right one, and always gets somewhere.
pub proof fn hints_do_no_harm(mystery: Puzzle, entries: [Entry]) {
  require entries.size == mystery.answer.size
  claim if next(mystery, entries) returns some(found) {
    (before, after) = (entries[found.clerk()], found.followed(mystery, entries))
    truth = mystery.answer[found.clerk()]
    after != before and every field: Field {
      (if after.is_wrong(field, truth) { before.is_wrong(field, truth) })
        and (if is_right(before, field, truth) { is_right(after, field, truth) })
    }
  }
}

// Nor does it strike anything off. The only strike that it lifts is a wrong one that it points to.
pub proof fn hints_keep_right_strikes(mystery: Puzzle, entries: [Entry], choice: Choice) {
  require entries.size == mystery.answer.size
  claim if next(mystery, entries) returns some(found) {
    (before, after) = (entries[found.clerk()], found.followed(mystery, entries))
    is_blamed = found == Hint.wrong_strike(found.clerk(), choice.field())
      and choice.is_used_by(mystery.answer[found.clerk()])
    after.struck.has(choice) == (before.struck.has(choice) and not is_blamed)
  }
}

spec fn is_right(entry: Entry, field: Field, truth: Journey) -> Bool {
  entry.has(field) and not entry.is_wrong(field, truth)
}
