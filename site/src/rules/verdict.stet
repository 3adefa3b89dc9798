// Compares a memory with what the player has written. It never sees the answer, so it can't leak
// it.
import ./deduction { Options }
import ./journey { Journey }
import ./memory { Memory }
import ./shaft { Shaft }

pub type Verdict = open | fits | clashes

// `options` are the journeys that each clerk's entry allows.
pub fn judge(shaft: Shaft, options: Options, clue: Memory) -> Verdict {
  // However the blanks are filled in, a memory that fits will be true, and one that clashes won't.
  claim every morning: List<Journey> {
    if deduction.covers(options, morning) and result != :open {
      clue.holds(shaft, morning) == (result == :fits)
    }
  }

  if not clue.has_real_cast(options.size) { return :clashes }

  // An entry that allows no journey at all is reported on its own card.
  for clerk, rides in options {
    if rides.is_empty() and clue.concerns(clerk) { return :open }
  }

  tellers = options[clue.teller]
  if not tellers.any(mine => deduction.can_tell(shaft, options, clue, mine)) { return :clashes }
  if tellers.all(mine => must_tell(shaft, options, clue, mine)) { :fits } else { :open }
}

// Whether the memory is sure to be true if its teller made this journey.
fn must_tell(shaft: Shaft, options: Options, clue: Memory, mine: Journey) -> Bool {
  claim result
    == (clue.suits(shaft, mine) and every clerk in 0..options.size {
      if clue.involves(clerk) {
        every theirs in options[clerk] { clue.links(shaft, mine, theirs) }
      }
    })

  for clerk, rides in options {
    if clue.involves(clerk) and not rides.all(theirs => clue.links(shaft, mine, theirs)) {
      return false
    }
  }

  clue.suits(shaft, mine)
}
