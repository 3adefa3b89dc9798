// Whose journeys the cards settle.
import ./capacity
import ./card { Card }
import ./journey { Journey }
import ./office { Office }

// The journey that the card describes, if it's complete and the clerk could have made it.
fn written_journey(office: Office, clerk: Int, card: Card) -> Journey? {
  require 0 <= clerk < office.clerk_count()
  claim if result is some(ride) { office.permits(clerk, ride) and card.describes(ride) }

  claim every ride: Journey {
    if office.permits(clerk, ride) and card.describes(ride) { result == ride }
  }

  ride = try Journey.plan(office.shaft, try card.boarded, try card.car, try card.destination)
  if office.permits(clerk, ride) { ride } else { none }
}

// Whether `written` has just those journeys that are filled in, and that their clerks could make.
pub spec fn spells_out(office: Office, cards: [Card], written: [Journey?]) -> Bool {
  written.size == cards.size and every clerk in 0..cards.size {
    every ride: Journey {
      (written[clerk] == ride) == (office.permits(clerk, ride) and cards[clerk].describes(ride))
    }
  }
}

pub fn written_journeys(office: Office, cards: [Card]) -> List<Journey?> {
  require cards.size == office.clerk_count()
  claim spells_out(office, cards, result)

  List.filled_by(cards.size, clerk => written_journey(office, clerk, cards[clerk]))
}

// A journey is settled once it's written out in full and keeps the elevator's rules. It needn't be
// the right one, or the picture would give the answer away to anyone who guessed.
pub fn settled_journeys(office: Office, cards: [Card]) -> List<Journey?> {
  require cards.size == office.clerk_count()
  claim result.size == cards.size
  claim capacity.is_within_capacity(result)
  claim every clerk in 0..cards.size {
    if result[clerk] is some(ride) { office.permits(clerk, ride) and cards[clerk].describes(ride) }
  }

  // Only a crowded car keeps a possible journey from being settled.
  claim every written: List<Journey?> {
    if spells_out(office, cards, written) {
      every clerk in 0..cards.size {
        result[clerk]
          == if capacity.is_one_of_three(written, clerk) { none } else { written[clerk] }
      }
    }
  }

  capacity.without_crowds(written_journeys(office, cards))
}
