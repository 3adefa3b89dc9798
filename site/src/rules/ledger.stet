// A ledger is a case's cards, one for each clerk. It starts blank, or from work that was saved.
import ./card { Card }
import ./choice { is_offered }
import ./journey { Journey }
import ./office { Office }

pub fn blank(office: Office) -> List<Card> { List.filled(office.clerk_count(), Card.blank()) }

// Whether the player could have chosen all of this on the clerk's card.
pub spec fn is_on_the_card(office: Office, clerk: Int, card: Card) -> Bool {
  (if card.boarded is some(tick) { is_offered(office, clerk, :time(tick)) })
    and (if card.car is some(car) { is_offered(office, clerk, :car(car)) })
    and (if card.destination is some(goal) { is_offered(office, clerk, :destination(goal)) })
    and every choice in card.struck { is_offered(office, clerk, choice) }
}

// Saved cards may have been written by hand, or for another version's case. They're only used if
// the player could have chosen all that's on them in this case.
pub fn restore(office: Office, saved: [Card]) -> List<Card> {
  claim result.size == office.clerk_count()

  // Every card passes through here as it's written, so this is also what keeps the player's work.
  spec belongs = saved.size == office.homes.size
    and every clerk in 0..saved.size { is_on_the_card(office, clerk, saved[clerk]) }
  claim if belongs {
    result == saved
  } else {
    every card in result { card == Card.blank() }
  }

  if saved.size != office.clerk_count() { return blank(office) }
  for clerk, card in saved {
    could_be_chosen = (card.boarded else 0) <= office.last_boarding
      and (card.car else 0) < office.shaft.car_count()
      and (card.destination.map(it => office.destinations(clerk).has(it)) else true)
      and card.struck.all(choice => choice.field().choices(office, clerk).has(choice))
    if not could_be_chosen { return blank(office) }
  }

  saved
}

// Whatever is true of a possible journey can be written down, and isn't set aside.
pub proof fn cards_offer_every_journey(office: Office, clerk: Int, card: Card, ride: Journey) {
  require 0 <= clerk < office.homes.size
  claim if office.permits(clerk, ride) and card.allows(ride) {
    is_on_the_card(office, clerk, card)
      == every choice in card.struck { is_offered(office, clerk, choice) }
  }
}
