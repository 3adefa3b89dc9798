// What counts as a deduction, and the proof that a chain of them leaves only one answer.
//
// A step fills in one field for one clerk, from a few memories and the fields that are known so
// far. Nothing else is carried from step to step, and nothing is ever supposed and then taken back.
import ./card { Card }
import ./choice { Field }
import ./journey { Journey }
import ./memory { Memory }
import ./office { Office }
import ./shaft { Shaft }

// For each clerk, the journeys that fit the fields that are known.
pub type Options = List<List<Journey>>

// `cited` has positions in the case's list of memories.
pub data Step { clerk: Int, field: Field, cited: List<Int> }

// Whether this could be what happened. Crowded cars aren't ruled out, since no step relies on that.
pub spec fn explains(office: Office, memories: [Memory], morning: [Journey]) -> Bool {
  morning.size == office.homes.size
    and (every clerk in 0..morning.size { office.permits(clerk, morning[clerk]) })
    and (every memory in memories { memory.holds(office.shaft, morning) })
}

pub spec fn covers(options: Options, morning: [Journey]) -> Bool {
  morning.size == options.size
    and every clerk in 0..morning.size { options[clerk].has(morning[clerk]) }
}

// Whether the memories at these positions are true of the morning. The others needn't be.
pub spec fn bears_out(shaft: Shaft, memories: [Memory], cited: [Int], morning: [Journey]) -> Bool {
  every position, memory in memories {
    if cited.has(position) { memory.holds(shaft, morning) }
  }
}

// Each clerk's remaining journeys.
pub fn options_for(office: Office, cards: [Card]) -> Options {
  require cards.size == office.clerk_count()
  claim result.size == cards.size
  claim every clerk in 0..cards.size {
    every ride: Journey {
      result[clerk].has(ride) == (office.permits(clerk, ride) and cards[clerk].allows(ride))
    }
  }

  List.filled_by(cards.size, clerk => cards[clerk].remaining_journeys(office, clerk))
}

// Whether the memory could be true if its teller made this journey.
pub fn can_tell(shaft: Shaft, options: Options, memory: Memory, mine: Journey) -> Bool {
  claim result
    == (memory.suits(shaft, mine) and every clerk in 0..options.size {
      if memory.involves(clerk) {
        any theirs in options[clerk] { memory.links(shaft, mine, theirs) }
      }
    })

  if not memory.suits(shaft, mine) { return false }
  for clerk, rides in options {
    if memory.involves(clerk) and not rides.any(theirs => memory.links(shaft, mine, theirs)) {
      return false
    }
  }

  true
}

// Keeps those of a clerk's candidate journeys that one memory leaves room for.
pub fn narrow(
  shaft: Shaft,
  options: Options,
  memory: Memory,
  clerk: Int,
  candidates: [Journey],
) -> List<Journey> {
  // What really happened is never ruled out.
  claim every morning: List<Journey> {
    if covers(options, morning) and memory.holds(shaft, morning) and 0 <= clerk < morning.size {
      if candidates.has(morning[clerk]) { result.has(morning[clerk]) }
    }
  }

  if clerk == memory.teller {
    return candidates.filter(mine => can_tell(shaft, options, memory, mine))
  }

  if not memory.involves(clerk) { return candidates }

  tellers = options[memory.teller].filter(mine => can_tell(shaft, options, memory, mine))
  candidates.filter(theirs => tellers.any(mine => memory.links(shaft, mine, theirs)))
}

// Returns one of the candidates, if they all have the same value for this field.
pub fn agreed(field: Field, candidates: [Journey]) -> Journey? {
  claim if result is some(found) {
    every ride in candidates { field.is_same(ride, found) }
  }

  first = try candidates.first()
  if candidates.all(ride => field.is_same(ride, first)) { first } else { none }
}

// Returns a journey that has the value which the step arrives at, or none if it leaves a choice.
fn conclusion(shaft: Shaft, options: Options, memories: [Memory], step: Step) -> Journey? {
  require 0 <= step.clerk < options.size
  claim every morning: List<Journey> {
    if covers(options, morning) and bears_out(shaft, memories, step.cited, morning) {
      if result is some(found) { step.field.is_same(morning[step.clerk], found) }
    }
  }

  var candidates = options[step.clerk]
  for position in step.cited {
    invariant every morning: List<Journey> {
      if covers(options, morning) and bears_out(shaft, memories, step.cited, morning) {
        candidates.has(morning[step.clerk])
      }
    }

    candidates = narrow(shaft, options, memories[position], step.clerk, candidates)
  }

  agreed(step.field, candidates)
}

// Whether each step follows from those before it, and together they lead to `answer`.
pub fn leads_to(office: Office, memories: [Memory], steps: [Step], answer: [Journey]) -> Bool {
  claim if result {
    every morning: List<Journey> {
      if explains(office, memories, morning) { morning == answer }
    }
  }

  var options = List.filled_by(office.clerk_count(), clerk => office.journeys(clerk))
  for step in steps {
    invariant every morning: List<Journey> {
      if explains(office, memories, morning) { covers(options, morning) }
    }

    found = conclusion(office.shaft, options, memories, step) else return false
    options[step.clerk] = options[step.clerk].filter(ride => step.field.is_same(ride, found))
  }

  options.size == answer.size and options == answer.map(ride => List.filled(1, ride))
}
