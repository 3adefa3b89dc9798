// The case that's open, and what the player has written about it.
import ../rules/ledger { Entry }
import ../rules/puzzle { Puzzle }
import ../rules/solver

pub live mystery = Puzzle(:junior, 1)
pub live office = @mystery.office

pub var entries = ledger.blank(@office)
pub live options = solver.options_for(@office, @entries)
pub live settled = ledger.settled_journeys(@office, @entries)
pub live settled_count = @settled.count(ride => ride is not none)
pub live is_solved = @mystery.is_solved_by(@entries)

pub fn write(clerk: Int, entry: Entry) { @entries[clerk] = entry }
