// What the player has written and struck off on one clerk's card.
import json { Json }
import ./choice { Choice, Field }
import ./journey { Destination, Journey }
import ./office { Office }
import ./shaft { Car, Tick }

// An entry is what's written in one of the three fields, and `struck` is what the player has struck
// off in the notes.
pub type Card {
  pub readonly boarded: Tick? = none,
  pub readonly car: Car? = none,
  pub readonly destination: Destination? = none,
  pub readonly struck: List<Choice> = [],
}
  // A choice is never both written and struck. A saved card that breaks this can't be read.
  claim if @boarded is some(tick) { not @struck.has(:time(tick)) }
  claim if @car is some(car) { not @struck.has(:car(car)) }
  claim if @destination is some(goal) { not @struck.has(:destination(goal)) }

pub Card is Json

pub fn Card.blank() -> Card { Card {} }

pub fn Card.describing(journey: Journey) -> Card {
  Card { boarded: journey.boarded, car: journey.car, destination: journey.destination }
}

// Whether all three fields are filled in with this journey, whatever is struck.
pub fn Card.describes(self, journey: Journey) -> Bool {
  claim result == every field: Field { @has(field) and not @is_wrong(field, journey) }

  @boarded == journey.boarded and @car == journey.car and @destination == journey.destination
}

pub fn Card.has(self, field: Field) -> Bool {
  match field {
    :time => @boarded is not none
    :car => @car is not none
    :destination => @destination is not none
  }
}

pub fn Card.is_written(self, choice: Choice) -> Bool {
  claim every ride: Journey {
    if choice.is_used_by(ride) {
      result == (@has(choice.field()) and not @is_wrong(choice.field(), ride))
    }
  }

  match choice {
    :time(tick) => @boarded == tick
    :car(car) => @car == car
    :destination(goal) => @destination == goal
  }
}

pub fn Card.is_complete(self) -> Bool {
  claim result == (@boarded is not none and @car is not none and @destination is not none)

  Field.all.all(field => @has(field))
}

// Fills in the choice's field, and lifts that choice's strike and no other.
pub fn Card.write(edit self, choice: Choice) {
  claim every other: Choice {
    @is_written(other)
      == if other.field() == choice.field() { other == choice } else { old @is_written(other) }
  }

  claim every other: Choice {
    @struck.has(other) == (other != choice and old @struck.has(other))
  }

  @lift(choice)
  match choice {
    :time(tick) => @boarded = tick
    :car(car) => @car = car
    :destination(goal) => @destination = goal
  }
}

// Copies one field from a journey.
pub fn Card.fill(edit self, field: Field, journey: Journey) { @write(field.of(journey)) }

pub fn Card.erase(edit self, field: Field) {
  match field {
    :time => @boarded = none
    :car => @car = none
    :destination => @destination = none
  }
}

// Gives a field its new entry, which is none for a blank.
pub fn Card.enter(edit self, field: Field, entry: Choice?) {
  if entry is some(choice) { @write(choice) } else { @erase(field) }
}

pub fn Card.lift(edit self, choice: Choice) { @struck.retain(other => other != choice) }

// Strikes off a choice, or lifts its strike. That fills in no field, and only empties one that has
// this choice in it.
pub fn Card.toggle_strike(edit self, choice: Choice) {
  claim every other: Choice {
    @struck.has(other) == (old @struck.has(other) != (other == choice))
  }

  claim every other: Choice {
    @is_written(other) == (other != choice and old @is_written(other))
  }

  if @struck.has(choice) { return @lift(choice) }
  if @is_written(choice) { @erase(choice.field()) }
  @struck.push(choice)
}

// Whether this field is filled in, with something other than the journey's value.
pub spec fn Card.is_wrong(self, field: Field, journey: Journey) -> Bool {
  match field {
    :time => @boarded is some(tick) and tick != journey.boarded
    :car => @car is some(car) and car != journey.car
    :destination => @destination is some(goal) and goal != journey.destination
  }
}

// The deductions go by `is_same` and the hints by `is_wrong`, so the two have to agree.
pub proof fn same_means_not_wrong(field: Field, a: Journey, b: Journey) {
  claim field.is_same(a, b) == not Card.describing(a).is_wrong(field, b)
}

// Whether all that's been filled in is true of this journey.
pub fn Card.agrees_with(self, journey: Journey) -> Bool {
  claim result == every field: Field { not @is_wrong(field, journey) }

  (@boarded is none or @boarded == journey.boarded)
    and (@car is none or @car == journey.car)
    and (@destination is none or @destination == journey.destination)
}

// Whether the journey agrees with what's filled in, and uses nothing that's struck.
pub fn Card.allows(self, journey: Journey) -> Bool {
  claim result == every field: Field {
    not @is_wrong(field, journey) and not @struck.has(field.of(journey))
  }

  @agrees_with(journey) and not @struck.any(choice => choice.is_used_by(journey))
}

// The journeys that the elevator allows, that agree with the entries and that use nothing struck.
// Memories, other cards and the answer play no part.
pub fn Card.remaining_journeys(self, office: Office, clerk: Int) -> List<Journey> {
  require 0 <= clerk < office.clerk_count()
  claim every ride: Journey {
    result.has(ride) == (office.permits(clerk, ride) and @allows(ride))
  }

  office.journeys(clerk).filter(ride => @allows(ride))
}
