// The case that's open.
import ../rules/puzzle { Puzzle }

pub live mystery = Puzzle(:junior, 1)
pub live office = @mystery.office
