import ./choice { Field }
import ./model
import ./sample { small_memories, small_morning, small_office }

// This is from the rules' words, and not by `Card.allows`.
fn remains(card: Card, ride: Journey) -> Bool {
  (card.boarded else ride.boarded) == ride.boarded
    and (card.car else ride.car) == ride.car
    and (card.destination else ride.destination) == ride.destination
    and not card.struck.has(:time(ride.boarded))
    and not card.struck.has(:car(ride.car))
    and not card.struck.has(:destination(ride.destination))
}

// Every morning that the cards leave open.
fn mornings(cards: [Card]) -> List<List<Journey>> {
  var found: List<List<Journey>> = [[]]
  for clerk, card in cards {
    rides = small_office.journeys(clerk).filter(ride => remains(card, ride))
    found = found.flat_map(start => rides.map(ride => start + [ride]))
  }

  found
}

fn mark_in_the_model(films: [model.Film], memory: Memory) -> Mark {
  if films.all(film => film.shows(memory)) { return :fits }
  if films.any(film => film.shows(memory)) { :open } else { :clashes }
}

type ClerkNumber = Int where 0 <= it < 4

test "a memory is marked as soon as the blanks can make no difference to it" (
  guesser: ClerkNumber,
  guess: u8,
  blanks: [(ClerkNumber, Field); 4],
  strikes: List<(ClerkNumber, Field, u8)>,
) {
  var cards = small_morning.map(Card.describing)
  rides = small_office.journeys(guesser)
  cards[guesser] = Card.describing(rides[guess % rides.size])
  var kept = small_morning
  kept[guesser] = rides[guess % rides.size]
  for (clerk, field) in blanks { cards[clerk].erase(field) }

  // A card with no journey left has a test of its own, below.
  for (clerk, field, pick) in strikes {
    offered = field.choices(small_office, clerk).filter(it => it != field.of(kept[clerk]))
    cards[clerk].toggle_strike(offered[pick % offered.size])
  }

  memories = small_memories + [Memory { teller: 2, detail: :rode_alone }]
  films = mornings(cards).map(morning => model.act_out(4, morning))
  expect marks(small_office, memories, cards)
    == memories.map(memory => mark_in_the_model(films, memory))
}

test "an impossible entry leaves open just the memories that are about its clerk" {
  var cards = small_morning.map(Card.describing)
  cards[3].write(:car(0))
  cards[2].write(:destination(journey.Destination { floor: 4, is_missed: true }))
  expect marks(small_office, small_memories, cards)
    == [:fits, :fits, :fits, :open, :fits, :fits, :clashes, :open]
}

test "strikes that leave a clerk no journey leave open just the memories about them" {
  var cards = small_morning.map(Card.describing)
  cards[3].toggle_strike(:car(6))
  expect marks(small_office, small_memories, cards)
    == [:fits, :fits, :fits, :open, :fits, :fits, :fits, :open]
}

test "a memory of a stranger is never ticked" {
  memory = Memory { teller: 0, detail: :rode_with(9) }
  expect marks(small_office, [memory], small_morning.map(Card.describing)) == [:clashes]
}
