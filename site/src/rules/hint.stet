// What to tell a player who's stuck.
import ./deduction { Step }
import ./journey { Journey }
import ./ledger { Entry, Field }
import ./puzzle { Puzzle }
import ./solver { Solver }

// `trail` has the journeys that are left after each of the step's memories in turn.
pub type Hint = mistake(clerk: Int, field: Field) | lead(step: Step, trail: List<List<Journey>>)

pub fn Hint.clerk(self) -> Int {
  match self {
    :mistake(clerk, _) => clerk
    :lead(step, _) => step.clerk
  }
}

// A wrong entry comes first, since anything that's deduced from it would be wrong too.
pub fn next(mystery: Puzzle, entries: [Entry]) -> Hint? {
  if first_mistake(mystery, entries) is some(found) { return found }

  search = Solver(mystery.office, mystery.memories, entries, mystery.max_clues)
  step = try search.easiest_step()
  trail = List.filled_by(step.clues.size, at => search.narrowed(step.clerk, step.clues[..at + 1]))
  :lead(step, trail)
}

fn first_mistake(mystery: Puzzle, entries: [Entry]) -> Hint? {
  for clerk, entry in entries {
    for field in Field.all {
      var corrected = copy entry
      corrected.fill(field, mystery.answer[clerk])
      if entry.has(field) and corrected != entry { return :mistake(clerk, field) }
    }
  }

  none
}
