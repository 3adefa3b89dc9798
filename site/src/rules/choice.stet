// The three fields on a clerk's card, and the choices that each one offers.
import json { Json }
import ./journey { Destination, Journey }
import ./office { Office }
import ./shaft { Car, Tick }

pub type Field = time | car | destination

pub fn Field.is_same(self, a: Journey, b: Journey) -> Bool {
  match self {
    :time => a.boarded == b.boarded
    :car => a.car == b.car
    :destination => a.destination == b.destination
  }
}

// One of the things that a field can hold.
pub type Choice = time(Tick) | car(Car) | destination(Destination)

// With the short name, a browser has room for every strike in every case.
pub Choice is Json { destination as "to" }

pub fn Choice.field(self) -> Field {
  match self {
    :time(_) => :time
    :car(_) => :car
    :destination(_) => :destination
  }
}

// What belongs in this field, for a clerk who made this journey.
pub fn Field.of(self, journey: Journey) -> Choice {
  match self {
    :time => :time(journey.boarded)
    :car => :car(journey.car)
    :destination => :destination(journey.destination)
  }
}

pub fn Choice.is_used_by(self, journey: Journey) -> Bool {
  claim result == match self {
    :time(tick) => tick == journey.boarded
    :car(car) => car == journey.car
    :destination(goal) => goal == journey.destination
  }

  self == @field().of(journey)
}

pub spec fn is_offered(office: Office, clerk: Int, choice: Choice) -> Bool {
  match choice {
    :time(tick) => tick <= office.last_boarding
    :car(car) => car < office.shaft.car_count()
    :destination(goal) =>
      1 <= goal.floor <= office.shaft.floors and goal.floor != office.homes[clerk]
  }
}

// All that this field offers on the clerk's card, in order.
pub fn Field.choices(self, office: Office, clerk: Int) -> List<Choice> {
  require 0 <= clerk < office.clerk_count()
  claim every choice: Choice {
    result.has(choice) == (choice.field() == self and is_offered(office, clerk, choice))
  }

  match self {
    :time => List.filled_by(office.last_boarding + 1, tick => Choice.time(tick))
    :car => List.filled_by(office.shaft.car_count(), car => Choice.car(car))
    :destination => office.destinations(clerk).map(goal => Choice.destination(goal))
  }
}
