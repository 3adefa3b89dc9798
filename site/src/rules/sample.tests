// A morning that was worked out by hand, for other tests to share.
import ./card { Card }
import ./choice { Choice }
import ./journey { Destination, Journey }
import ./memory { Memory }
import ./office { Office }
import ./settling
import ./shaft { Shaft }

pub const small_office = Office {
  shaft: Shaft { floors: 4 },
  homes: [1, 2, 3, 4],
  last_boarding: 5,
}

// Clerks 0 and 1 fill car 0, and clerk 1 stays in it over the top. Clerk 2 has to let that car go,
// and takes the next. Clerk 3 is on the way down, and passes car 0 at floor 3.
pub const small_morning: List<Journey> = [
  Journey { boarded: 0, car: 0, destination: Destination { floor: 4 }, left: 3 },
  Journey { boarded: 1, car: 0, destination: Destination { floor: 3, is_missed: true }, left: 6 },
  Journey { boarded: 3, car: 1, destination: Destination { floor: 4 }, left: 4 },
  Journey { boarded: 1, car: 6, destination: Destination { floor: 1 }, left: 4 },
]

pub const small_memories: List<Memory> = [
  Memory { teller: 0, detail: :boarded_at(0) },
  Memory { teller: 1, detail: :outstayed(0, 4) },
  Memory { teller: 2, detail: :let_go(0, 1, none) },
  Memory { teller: 3, detail: :passed(1, 3) },
  Memory { teller: 0, detail: :kept_awake },
  Memory { teller: 1, detail: :left_at(6) },
  Memory { teller: 2, detail: :rode_for(1) },
  Memory { teller: 3, detail: :rode_for(3) },
]

pub fn card_with(written: [Choice], struck: [Choice] = []) -> Card {
  var card = Card.blank()
  for choice in written { card.write(choice) }
  for choice in struck { card.toggle_strike(choice) }
  card
}

// The cards of the sample morning, with one put in the place of this clerk's.
pub fn solved_but_for(clerk: Int, card: Card) -> List<Card> {
  var cards = small_morning.map(Card.describing)
  cards[clerk] = card
  cards
}

pub fn settled_clerks(cards: [Card]) -> List<Bool> {
  settling.settled_journeys(small_office, cards).map(ride => ride is not none)
}

test "the sample memories are true" {
  expect small_memories.all(memory => memory.is_true(small_office.shaft, small_morning))
}

test "the sample morning keeps the rules" {
  clerk = each(0..4)
  expect small_office.permits(clerk, small_morning[clerk])
}
