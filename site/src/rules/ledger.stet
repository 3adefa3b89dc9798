// What the player has written down about each clerk, and whose journeys that settles.
import json { Json }
import ./capacity
import ./journey { Destination, Journey }
import ./office { Office }
import ./shaft { Car, Tick }

pub type Field = time | car | destination

pub fn Field.is_same(self, a: Journey, b: Journey) -> Bool {
  claim result == not Card.describing(a).is_wrong(self, b)

  match self {
    :time => a.boarded == b.boarded
    :car => a.car == b.car
    :destination => a.destination == b.destination
  }
}

// One of the things that a field can hold.
pub type Choice = time(Tick) | car(Car) | destination(Destination)

// With the short name, a browser has room for every strike in every case.
pub Choice is Json { destination as "to" }

pub fn Choice.field(self) -> Field {
  match self {
    :time(_) => :time
    :car(_) => :car
    :destination(_) => :destination
  }
}

// What belongs in this field, for a clerk who made this journey.
pub fn Field.of(self, journey: Journey) -> Choice {
  match self {
    :time => :time(journey.boarded)
    :car => :car(journey.car)
    :destination => :destination(journey.destination)
  }
}

pub fn Choice.is_used_by(self, journey: Journey) -> Bool {
  claim result == match self {
    :time(tick) => tick == journey.boarded
    :car(car) => car == journey.car
    :destination(goal) => goal == journey.destination
  }

  self == @field().of(journey)
}

pub spec fn is_offered(office: Office, clerk: Int, choice: Choice) -> Bool {
  match choice {
    :time(tick) => tick <= office.last_boarding
    :car(car) => car < office.shaft.car_count()
    :destination(goal) =>
      1 <= goal.floor <= office.shaft.floors and goal.floor != office.homes[clerk]
  }
}

// All that a field on the clerk's card offers, in order.
pub fn choices(office: Office, clerk: Int, field: Field) -> List<Choice> {
  require 0 <= clerk < office.clerk_count()
  claim every choice: Choice {
    result.has(choice) == (choice.field() == field and is_offered(office, clerk, choice))
  }

  match field {
    :time => List.filled_by(office.last_boarding + 1, tick => Choice.time(tick))
    :car => List.filled_by(office.shaft.car_count(), car => Choice.car(car))
    :destination => office.destinations(clerk).map(goal => Choice.destination(goal))
  }
}

// An entry is what's written in one of the three fields, and `struck` is what the player has struck
// off in the notes.
pub type Card {
  pub readonly boarded: Tick? = none,
  pub readonly car: Car? = none,
  pub readonly destination: Destination? = none,
  pub readonly struck: List<Choice> = [],
}
  // A choice is never both written and struck. A saved card that breaks this can't be read.
  claim if @boarded is some(tick) { not @struck.has(:time(tick)) }
  claim if @car is some(car) { not @struck.has(:car(car)) }
  claim if @destination is some(goal) { not @struck.has(:destination(goal)) }

pub Card is Json

pub fn blank(office: Office) -> List<Card> { List.filled(office.clerk_count(), Card {}) }

// Whether the player could have chosen all of this on the clerk's card.
pub spec fn is_on_the_card(office: Office, clerk: Int, card: Card) -> Bool {
  (if card.boarded is some(tick) { is_offered(office, clerk, :time(tick)) })
    and (if card.car is some(car) { is_offered(office, clerk, :car(car)) })
    and (if card.destination is some(goal) { is_offered(office, clerk, :destination(goal)) })
    and every choice in card.struck { is_offered(office, clerk, choice) }
}

// Saved cards may have been written by hand, or for another version's case. They're only used if
// the player could have chosen all that's on them in this case.
pub fn restore(office: Office, saved: [Card]) -> List<Card> {
  claim result.size == office.clerk_count()

  // Every card passes through here as it's written, so this is also what keeps the player's work.
  spec belongs = saved.size == office.homes.size
    and every clerk in 0..saved.size { is_on_the_card(office, clerk, saved[clerk]) }
  claim if belongs {
    result == saved
  } else {
    every card in result { card == Card {} }
  }

  if saved.size != office.clerk_count() { return blank(office) }
  for clerk, card in saved {
    could_be_chosen = (card.boarded else 0) <= office.last_boarding
      and (card.car else 0) < office.shaft.car_count()
      and (card.destination.map(it => office.destinations(clerk).has(it)) else true)
      and card.struck.all(choice => choices(office, clerk, choice.field()).has(choice))
    if not could_be_chosen { return blank(office) }
  }

  saved
}

// Whatever is true of a possible journey can be written down, and isn't set aside.
pub proof fn cards_offer_every_journey(office: Office, clerk: Int, card: Card, ride: Journey) {
  require 0 <= clerk < office.homes.size
  claim if office.permits(clerk, ride) and card.allows(ride) {
    is_on_the_card(office, clerk, card)
      == every choice in card.struck { is_offered(office, clerk, choice) }
  }
}

pub fn Card.describing(journey: Journey) -> Card {
  Card { boarded: journey.boarded, car: journey.car, destination: journey.destination }
}

// Whether all three fields are filled in with this journey, whatever is struck.
pub fn Card.describes(self, journey: Journey) -> Bool {
  claim result == every field: Field { @has(field) and not @is_wrong(field, journey) }

  @boarded == journey.boarded and @car == journey.car and @destination == journey.destination
}

pub fn Card.has(self, field: Field) -> Bool {
  match field {
    :time => @boarded is not none
    :car => @car is not none
    :destination => @destination is not none
  }
}

pub fn Card.is_written(self, choice: Choice) -> Bool {
  claim every ride: Journey {
    if choice.is_used_by(ride) {
      result == (@has(choice.field()) and not @is_wrong(choice.field(), ride))
    }
  }

  match choice {
    :time(tick) => @boarded == tick
    :car(car) => @car == car
    :destination(goal) => @destination == goal
  }
}

pub fn Card.is_complete(self) -> Bool {
  claim result == (@boarded is not none and @car is not none and @destination is not none)

  Field.all.all(field => @has(field))
}

// Fills in the choice's field, and lifts that choice's strike and no other.
pub fn Card.write(edit self, choice: Choice) {
  claim every other: Choice {
    @is_written(other)
      == if other.field() == choice.field() { other == choice } else { old @is_written(other) }
  }

  claim every other: Choice {
    @struck.has(other) == (other != choice and old @struck.has(other))
  }

  @lift(choice)
  match choice {
    :time(tick) => @boarded = tick
    :car(car) => @car = car
    :destination(goal) => @destination = goal
  }
}

// Copies one field from a journey.
pub fn Card.fill(edit self, field: Field, journey: Journey) { @write(field.of(journey)) }

pub fn Card.erase(edit self, field: Field) {
  match field {
    :time => @boarded = none
    :car => @car = none
    :destination => @destination = none
  }
}

pub fn Card.lift(edit self, choice: Choice) { @struck.retain(other => other != choice) }

// Strikes off a choice, or lifts its strike. That fills in no field, and only empties one that has
// this choice in it.
pub fn Card.toggle_strike(edit self, choice: Choice) {
  claim every other: Choice {
    @struck.has(other) == (old @struck.has(other) != (other == choice))
  }

  claim every other: Choice {
    @is_written(other) == (other != choice and old @is_written(other))
  }

  if @struck.has(choice) { return @lift(choice) }
  if @is_written(choice) { @erase(choice.field()) }
  @struck.push(choice)
}

// Whether this field is filled in, with something other than the journey's value.
pub spec fn Card.is_wrong(self, field: Field, journey: Journey) -> Bool {
  match field {
    :time => @boarded is some(tick) and tick != journey.boarded
    :car => @car is some(car) and car != journey.car
    :destination => @destination is some(goal) and goal != journey.destination
  }
}

// Whether all that's been filled in is true of this journey.
fn Card.agrees_with(self, journey: Journey) -> Bool {
  claim result == every field: Field { not @is_wrong(field, journey) }

  (@boarded is none or @boarded == journey.boarded)
    and (@car is none or @car == journey.car)
    and (@destination is none or @destination == journey.destination)
}

// Whether the journey agrees with what's filled in, and uses nothing that's struck.
pub fn Card.allows(self, journey: Journey) -> Bool {
  claim result == every field: Field {
    not @is_wrong(field, journey) and not @struck.has(field.of(journey))
  }

  @agrees_with(journey) and not @struck.any(choice => choice.is_used_by(journey))
}

// The journey that the card describes, if it's complete and the clerk could have made it.
fn Card.to_journey(self, office: Office, clerk: Int) -> Journey? {
  require 0 <= clerk < office.clerk_count()
  claim if result is some(ride) { office.permits(clerk, ride) and @describes(ride) }

  claim every ride: Journey {
    if office.permits(clerk, ride) and @describes(ride) { result == ride }
  }

  ride = try Journey.plan(office.shaft, try @boarded, try @car, try @destination)
  if office.permits(clerk, ride) { ride } else { none }
}

// Whether `written` has just those journeys that are filled in, and that their clerks could make.
pub spec fn spells_out(office: Office, cards: [Card], written: [Journey?]) -> Bool {
  written.size == cards.size and every clerk in 0..cards.size {
    every ride: Journey {
      (written[clerk] == ride) == (office.permits(clerk, ride) and cards[clerk].describes(ride))
    }
  }
}

fn written_journeys(office: Office, cards: [Card]) -> List<Journey?> {
  require cards.size == office.clerk_count()
  claim spells_out(office, cards, result)

  List.filled_by(cards.size, clerk => cards[clerk].to_journey(office, clerk))
}

// A journey is settled once it's written out in full and keeps the elevator's rules. It needn't be
// the right one, or the picture would give the answer away to anyone who guessed.
pub fn settled_journeys(office: Office, cards: [Card]) -> List<Journey?> {
  require cards.size == office.clerk_count()
  claim result.size == cards.size
  claim capacity.is_within_capacity(result)
  claim every clerk in 0..cards.size {
    if result[clerk] is some(ride) { office.permits(clerk, ride) and cards[clerk].describes(ride) }
  }

  // Only a crowded car keeps a possible journey from being settled.
  claim every written: List<Journey?> {
    if spells_out(office, cards, written) {
      every clerk in 0..cards.size {
        result[clerk]
          == if capacity.is_one_of_three(written, clerk) { none } else { written[clerk] }
      }
    }
  }

  capacity.without_crowds(written_journeys(office, cards))
}

// The ways in which a card can break the elevator's rules, whatever anyone remembers.
pub type Problem =
  | car_elsewhere(car: Car, tick: Tick)
  | car_never_comes(car: Car)
  | wrong_way
  | struck_out
  | crowded

pub fn problem(office: Office, cards: [Card], clerk: Int) -> Problem? {
  require 0 <= clerk < cards.size and cards.size == office.clerk_count()

  // A full card is either settled or objected to, and never both.
  claim if settled_journeys(office, cards) returns settled {
    if cards[clerk].is_complete() { (result is none) == (settled[clerk] is not none) }
  }

  // While there are blanks, the objection comes as soon as no way of filling them would do.
  claim if not cards[clerk].is_complete() and written_journeys(office, cards) returns others {
    (result is none) == any ride: Journey {
      office.permits(clerk, ride)
        and cards[clerk].allows(ride)
        and not capacity.would_make_three(others, clerk, ride)
    }
  }

  // The notes are blamed just when the fields leave some journey, and the strikes take them all.
  claim (result == Problem.struck_out)
    == ((any ride: Journey {
      office.permits(clerk, ride) and cards[clerk].agrees_with(ride)
    }) and not any ride: Journey { office.permits(clerk, ride) and cards[clerk].allows(ride) })

  (card, journeys) = (cards[clerk], office.journeys(clerk))
  if card.car is some(car) {
    if card.boarded is some(tick) and office.shaft.height(car, tick) != office.homes[clerk] {
      return :car_elsewhere(car, tick)
    }

    if not journeys.any(ride => ride.car == car) { return :car_never_comes(car) }
  }

  if not journeys.any(ride => card.agrees_with(ride)) { return :wrong_way }

  rides = journeys.filter(ride => card.allows(ride))
  if rides.is_empty() { return :struck_out }

  written = written_journeys(office, cards)
  if rides.all(ride => capacity.would_be_crowded(written, clerk, ride)) { return :crowded }
  none
}

// Nothing is objected to while the cards are part of a morning that could have happened.
pub proof fn possible_mornings_are_never_objected_to(
  office: Office,
  cards: [Card],
  morning: [Journey],
  clerk: Int,
) {
  require 0 <= clerk < cards.size and cards.size == office.homes.size
  require morning.size == cards.size
  require every at, ride in morning { office.permits(at, ride) and cards[at].allows(ride) }
  require capacity.is_within_capacity(morning.map(ride => some(ride)))
  claim if problem(office, cards, clerk) returns found { found is none }

  spec riders = morning.map(ride => some(ride))
  prove not capacity.is_one_of_three(riders, clerk)
  prove if written_journeys(office, cards) returns written {
    every at in 0..written.size { written[at] is none or written[at] == riders[at] }
  }
}
