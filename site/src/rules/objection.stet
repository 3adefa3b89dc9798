// The ways in which a card can break the elevator's rules, whatever anyone remembers.
import ./capacity
import ./card { Card }
import ./journey { Journey }
import ./office { Office }
import ./settling { settled_journeys, written_journeys }
import ./shaft { Car, Tick }

pub type Objection =
  | car_elsewhere(car: Car, tick: Tick)
  | car_never_comes(car: Car)
  | wrong_way
  | struck_out
  | crowded

pub fn to_card(office: Office, cards: [Card], clerk: Int) -> Objection? {
  require 0 <= clerk < cards.size and cards.size == office.clerk_count()

  // A full card is either settled or objected to, and never both.
  claim if settled_journeys(office, cards) returns settled {
    if cards[clerk].is_complete() { (result is none) == (settled[clerk] is not none) }
  }

  // While there are blanks, the objection comes as soon as no way of filling them would do.
  claim if not cards[clerk].is_complete() and written_journeys(office, cards) returns others {
    (result is none) == any ride: Journey {
      office.permits(clerk, ride)
        and cards[clerk].allows(ride)
        and not capacity.would_make_three(others, clerk, ride)
    }
  }

  // The notes are blamed just when the fields leave some journey, and the strikes take them all.
  claim (result == Objection.struck_out)
    == ((any ride: Journey {
      office.permits(clerk, ride) and cards[clerk].agrees_with(ride)
    }) and not any ride: Journey { office.permits(clerk, ride) and cards[clerk].allows(ride) })

  rides = cards[clerk].remaining_journeys(office, clerk)
  if rides.is_empty() { return why_none_remain(office, clerk, cards[clerk]) }

  written = written_journeys(office, cards)
  if rides.all(ride => capacity.would_be_crowded(written, clerk, ride)) { return :crowded }
  none
}

fn why_none_remain(office: Office, clerk: Int, card: Card) -> Objection {
  require 0 <= clerk < office.clerk_count()

  if (card.car, card.boarded) is (some(car), some(tick)) {
    if office.shaft.height(car, tick) != office.homes[clerk] { return :car_elsewhere(car, tick) }
  }

  journeys = office.journeys(clerk)
  if card.car is some(car) and not journeys.any(ride => ride.car == car) {
    return :car_never_comes(car)
  }

  if journeys.any(ride => card.agrees_with(ride)) { :struck_out } else { :wrong_way }
}

// Nothing is objected to while the cards are part of a morning that could have happened.
pub proof fn possible_mornings_are_never_objected_to(
  office: Office,
  cards: [Card],
  morning: [Journey],
  clerk: Int,
) {
  require 0 <= clerk < cards.size and cards.size == office.homes.size
  require morning.size == cards.size
  require every at, ride in morning { office.permits(at, ride) and cards[at].allows(ride) }
  require capacity.is_within_capacity(morning.map(ride => some(ride)))
  claim if to_card(office, cards, clerk) returns found { found is none }

  spec riders = morning.map(ride => some(ride))
  prove not capacity.is_one_of_three(riders, clerk)
  prove if written_journeys(office, cards) returns written {
    every at in 0..written.size { written[at] is none or written[at] == riders[at] }
  }
}
