// The open case, its cards, and all that's worked out from them.
import ../rules/deduction
import ../rules/faint { Rides }
import ../rules/ledger
import ../rules/puzzle { Puzzle }
import ../rules/verdict
import ./address
import ./drawer

pub live mystery = Puzzle(address.id.level, address.id.number)
pub live office = @mystery.office

pub live cards = ledger.restore(@office, drawer.cards_of(address.id.slug()) else [])
pub live options = deduction.options_for(@office, @cards)
pub live verdicts = verdict.marks(@office, @mystery.memories, @cards)
pub live rides = Rides(@office, @cards)
pub live settled = @rides.settled
pub live settled_count = @settled.count(ride => ride is not none)
pub live is_blank = @cards == ledger.blank(@office)
pub live is_solved = @mystery.is_solved_by(@cards)
