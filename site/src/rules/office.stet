// What the player is told at the start of a case, and the journeys that it leaves open.
import ./journey { Destination, Journey }
import ./shaft { Car, Shaft, Tick }

// A clerk is known by their position in `homes`, which has the floor where each one waits. They all
// step in between tick 0 and `last_boarding`.
pub data Office { shaft: Shaft, homes: List<Int>, last_boarding: Tick }

pub fn Office.clerk_count(self) -> Size { @homes.size }

// The longest ride goes from floor 1, over the top, and down to floor 2.
pub fn Office.last_tick(self) -> Int { @last_boarding + @shaft.car_count() - 3 }

// Whether the rules let this clerk make this journey, if there's room in the car.
pub fn Office.permits(self, clerk: Int, journey: Journey) -> Bool {
  0 <= journey.boarded <= @last_boarding
    and 0 <= journey.car < @shaft.car_count()
    and @shaft.height(journey.car, journey.boarded) == @homes[clerk]
    and Journey.plan(@shaft, journey.boarded, journey.car, journey.destination) == journey
}

// All that's proved of a case goes by `permits`, so it has to allow just what the player is told.
pub proof fn permits_just_what_the_rules_allow(office: Office, clerk: Int, ride: Journey) {
  require 0 <= clerk < office.homes.size
  claim office.permits(clerk, ride)
    == (ride.is_lawful(office.shaft)
      and ride.boarded <= office.last_boarding
      and ride.car < office.shaft.car_count()
      and office.shaft.height(ride.car, ride.boarded) == office.homes[clerk])

  journey.plans_just_the_lawful_rides(office.shaft, ride)
}

// The slider goes far enough to see everyone out.
pub proof fn every_ride_ends_by_the_last_tick(office: Office, clerk: Int, ride: Journey) {
  require 0 <= clerk < office.homes.size
  claim if office.permits(clerk, ride) { ride.left <= office.last_tick() }
}

pub fn Office.journeys(self, clerk: Int) -> List<Journey> {
  require 0 <= clerk < @clerk_count()
  claim every journey: Journey {
    if @permits(clerk, journey) { result.has(journey) }
  }

  claim every ride in result { @permits(clerk, ride) }

  var found = List<Journey>()
  for tick in 0..=@last_boarding {
    for car in 0..@shaft.car_count() {
      invariant every ride: Journey {
        if @permits(clerk, ride) and (ride.boarded, ride.car) < (tick, car) { found.has(ride) }
      }

      invariant every ride in found { @permits(clerk, ride) }

      if @shaft.height(car, tick) == @homes[clerk] { found.append(rides_from(@shaft, tick, car)) }
    }
  }

  found
}

// The floors that a clerk might go straight to, and then the same floors, missed.
pub fn Office.destinations(self, clerk: Int) -> List<Destination> {
  require 0 <= clerk < @clerk_count()
  claim every goal: Destination {
    result.has(goal) == (1 <= goal.floor <= @shaft.floors and goal.floor != @homes[clerk])
  }

  floors = List.filled_by(@shaft.floors, at => at + 1).filter(floor => floor != @homes[clerk])
  [false, true].flat_map(is_missed => floors.map(floor => Destination { floor, is_missed }))
}

// Every ride that begins in this car at this tick.
pub fn rides_from(shaft: Shaft, tick: Tick, car: Car) -> List<Journey> {
  claim every destination: Destination {
    if Journey.plan(shaft, tick, car, destination) is some(ride) { result.has(ride) }
  }

  claim every ride in result { Journey.plan(shaft, tick, car, ride.destination) == ride }

  var found = List<Journey>()
  for floor in 1..=shaft.floors {
    (direct, missed) = (Destination { floor }, Destination { floor, is_missed: true })
    if Journey.plan(shaft, tick, car, direct) is some(ride) { found.push(ride) }
    if Journey.plan(shaft, tick, car, missed) is some(ride) { found.push(ride) }
  }

  found
}
