// Compares a memory with what the player has written. It never sees the answer, so it can't leak
// it.
import ./card { Card }
import ./deduction { Options }
import ./journey { Journey }
import ./memory { Memory }
import ./office { Office }
import ./shaft { Shaft }

pub type Mark = open | fits | clashes

// Whether the morning is a way to fill in the blanks of the clerks whom this memory is about. It
// asks nothing of the others, so an impossible entry on another card doesn't void a claim.
spec fn fills_in(office: Office, cards: [Card], memory: Memory, morning: [Journey]) -> Bool {
  morning.size == cards.size and every clerk, ride in morning {
    if memory.concerns(clerk) { office.permits(clerk, ride) and cards[clerk].allows(ride) }
  }
}

// The mark beside each memory.
pub fn marks(office: Office, memories: [Memory], cards: [Card]) -> List<Mark> {
  require cards.size == office.clerk_count()
  claim result.size == memories.size

  // However the blanks are filled in, a ticked memory will be true, and a crossed one won't.
  claim every at, memory in memories {
    every morning: List<Journey> {
      if fills_in(office, cards, memory, morning) and result[at] != :open {
        memory.holds(office.shaft, morning) == (result[at] == :fits)
      }
    }
  }

  // A memory has its mark by the time that its clerks' cards are full and possible.
  claim every at, memory in memories {
    every morning: List<Journey> {
      if fills_in(office, cards, memory, morning)
          and (every clerk, card in cards {
            if memory.concerns(clerk) { card.is_complete() }
          }) {
        result[at] != :open
      }
    }
  }

  options = deduction.options_for(office, cards)
  memories.map(memory => judge(office.shaft, options, memory))
}

spec fn is_among(options: Options, memory: Memory, morning: [Journey]) -> Bool {
  morning.size == options.size and every clerk, ride in morning {
    if memory.concerns(clerk) { options[clerk].has(ride) }
  }
}

// `options` are the journeys that each clerk's card allows.
fn judge(shaft: Shaft, options: Options, memory: Memory) -> Mark {
  claim every morning: List<Journey> {
    if is_among(options, memory, morning) and result != :open {
      memory.holds(shaft, morning) == (result == :fits)
    }
  }

  claim every morning: List<Journey> {
    if is_among(options, memory, morning)
        and (every clerk, rides in options {
          if memory.concerns(clerk) {
            every ride in rides { ride == morning[clerk] }
          }
        }) {
      result != :open
    }
  }

  if not memory.has_real_cast(options.size) { return :clashes }

  // A card that allows no journey at all has an objection of its own.
  for clerk, rides in options {
    if rides.is_empty() and memory.concerns(clerk) { return :open }
  }

  tellers = options[memory.teller]
  if not tellers.any(mine => deduction.can_tell(shaft, options, memory, mine)) { return :clashes }
  if tellers.all(mine => must_tell(shaft, options, memory, mine)) { :fits } else { :open }
}

// Whether the memory is sure to be true if its teller made this journey.
fn must_tell(shaft: Shaft, options: Options, memory: Memory, mine: Journey) -> Bool {
  claim result
    == (memory.suits(shaft, mine) and every clerk in 0..options.size {
      if memory.involves(clerk) {
        every theirs in options[clerk] { memory.links(shaft, mine, theirs) }
      }
    })

  for clerk, rides in options {
    if memory.involves(clerk) and not rides.all(theirs => memory.links(shaft, mine, theirs)) {
      return false
    }
  }

  memory.suits(shaft, mine)
}
