// The open case, its cards, and all that's worked out from them.
import ../rules/deduction
import ../rules/faint { Rides }
import ../rules/ledger
import ../rules/marking
import ../rules/puzzle { Puzzle }
import ./address
import ./drawer

pub live puzzle = Puzzle(address.id.level, address.id.number)
pub live office = @puzzle.office

pub live cards = ledger.restore(@office, drawer.cards_of(address.id.slug()) else [])
pub live options = deduction.options_for(@office, @cards)
pub live marks = marking.marks(@office, @puzzle.memories, @cards)
pub live rides = Rides(@office, @cards)
pub live settled = @rides.settled
pub live settled_count = @settled.count(ride => ride is not none)
pub live is_blank = @cards == ledger.blank(@office)
pub live is_solved = @puzzle.is_solved_by(@cards)
