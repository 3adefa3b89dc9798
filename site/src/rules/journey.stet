// One clerk's ride, from stepping in to stepping out.
import json { Json }
import ./shaft { Car, Shaft, Tick }

// A clerk who misses their floor stays aboard until the car is next level with it.
pub data Destination { floor: Int, is_missed: Bool = false }
pub Destination is Json

pub data Journey { boarded: Tick, car: Car, destination: Destination, left: Tick }

// The elevator's rules for one ride, told by where the car is and not by how long the ride takes.
pub spec fn Journey.is_lawful(self, shaft: Shaft) -> Bool {
  (home, goal) = (shaft.height(@car, @boarded), @destination.floor)
  is_toward_goal = if shaft.is_rising(@car, @boarded) { goal > home } else { goal < home }
  1 <= home <= shaft.floors
    and 1 <= goal <= shaft.floors
    and is_toward_goal
    and @boarded < @left
    and shaft.height(@car, @left) == goal
    and @destination.is_missed == (any tick in @boarded..@left { @is_at_goal(shaft, tick) })
    // Nobody misses their floor twice.
    and every tick in @boarded..@left {
      every earlier in @boarded..tick {
        not (@is_at_goal(shaft, earlier) and @is_at_goal(shaft, tick))
      }
    }
}

spec fn Journey.is_at_goal(self, shaft: Shaft, tick: Int) -> Bool {
  shaft.height(@car, tick) == @destination.floor
}

// Works out when a clerk steps out. It's none if the car isn't heading for their floor, since
// nobody sets off the wrong way, or if the ride would outlast the hour.
pub fn Journey.plan(shaft: Shaft, boarded: Tick, car: Car, destination: Destination) -> Journey? {
  (from, to) = (shaft.height(car, boarded), destination.floor)
  if not (1 <= from <= shaft.floors and 1 <= to <= shaft.floors) { return none }

  is_rising = shaft.is_rising(car, boarded)
  distance = if is_rising { to - from } else { from - to }
  if distance <= 0 { return none }

  to_the_turn = if is_rising { shaft.loft() - to } else { to }
  detour = if destination.is_missed { 2 * to_the_turn } else { 0 }
  Journey { boarded, car, destination, left: try Tick.of(boarded + distance + detour) }
}

// No ride that the rules allow is refused, and no other is planned.
pub proof fn plans_just_the_lawful_rides(shaft: Shaft, ride: Journey) {
  claim ride.is_lawful(shaft)
    == (Journey.plan(shaft, ride.boarded, ride.car, ride.destination) == ride)

  // These are the first two ticks at which the car is at the clerk's floor.
  spec goal = ride.destination.floor
  spec first = ride.boarded + (goal - shaft.height(ride.car, ride.boarded)).abs()
  spec second = first + 2 * if ride.starts_upward(shaft) { shaft.loft() - goal } else { goal }
  prove if ride.is_lawful(shaft) { ride.is_at_goal(shaft, first) }
  prove if ride.is_lawful(shaft) { ride.is_at_goal(shaft, second) }
  prove if ride.is_lawful(shaft) { ride.left <= second }
  prove if ride.is_lawful(shaft) { ride.left == first or ride.left == second }

  stays_until_the_floor_comes_round(shaft, ride.boarded, ride.car, ride.destination)
  spec is_planned = Journey.plan(shaft, ride.boarded, ride.car, ride.destination) == ride
  prove if is_planned { ride.is_lawful(shaft) }
}

// A clerk steps out the first time that their car is at their floor, or the second if they miss it.
pub proof fn stays_until_the_floor_comes_round(
  shaft: Shaft,
  boarded: Tick,
  car: Car,
  goal: Destination,
) {
  claim if Journey.plan(shaft, boarded, car, goal) is some(journey) {
    first_chance = boarded + (goal.floor - shaft.height(car, boarded)).abs()
    boarded < first_chance <= journey.left
      and goal.is_missed == (first_chance < journey.left)
      and every tick in boarded..=journey.left {
        (shaft.height(car, tick) == goal.floor) == (tick == first_chance or tick == journey.left)
      }
  }
}

// Nobody steps in or out among the machinery, or is carried round for a whole lap.
pub proof fn nobody_is_stranded(shaft: Shaft, boarded: Tick, car: Car, goal: Destination) {
  claim if Journey.plan(shaft, boarded, car, goal) is some(journey) {
    1 <= shaft.height(car, boarded) <= shaft.floors
      and 1 <= shaft.height(car, journey.left) <= shaft.floors
      and journey.left - boarded < shaft.car_count()
  }
}

// Whether the clerk is in the car as it moves on from this tick. Clerks step out before others step
// in, so someone who leaves at this tick takes up no room.
pub fn Journey.is_riding(self, tick: Int) -> Bool { @boarded <= tick < @left }

pub fn Journey.shares_car_with(self, other: Journey) -> Bool {
  @car == other.car and max(@boarded, other.boarded) < min(@left, other.left)
}

pub fn Journey.starts_upward(self, shaft: Shaft) -> Bool { shaft.is_rising(@car, @boarded) }

pub fn Journey.goes_over_the_top(self, shaft: Shaft) -> Bool {
  @destination.is_missed and @starts_upward(shaft)
}

// The tick at which two clerks are level with a floor, on opposite sides of the loop.
pub fn Journey.passes(self, other: Journey, shaft: Shaft, floor: Int) -> Int? {
  if @car == other.car { return none }
  for tick in max(@boarded, other.boarded)..=min(@left, other.left) {
    if shaft.height(@car, tick) == floor and shaft.height(other.car, tick) == floor { return tick }
  }

  none
}
