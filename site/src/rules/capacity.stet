// The rule that a car holds at most two clerks.
import ./journey { Journey }

pub spec fn is_aboard(journey: Journey?, car: Int, tick: Int) -> Bool {
  journey is some(ride) and ride.car == car and ride.boarded <= tick < ride.left
}

// No three clerks are ever in the same car at the same tick.
pub spec fn is_within_capacity(journeys: [Journey?]) -> Bool {
  every a in 0..journeys.size {
    every b in 0..a {
      every c in 0..b {
        every car: Int {
          every tick: Int {
            not (is_aboard(journeys[a], car, tick)
              and is_aboard(journeys[b], car, tick)
              and is_aboard(journeys[c], car, tick))
          }
        }
      }
    }
  }
}

// Whether there's a tick at which this clerk and two others are all in one car.
pub spec fn is_one_of_three(journeys: [Journey?], clerk: Int) -> Bool {
  would_make_three(journeys, clerk, journeys[clerk])
}

// The same, if the clerk were to make this ride instead.
pub spec fn would_make_three(journeys: [Journey?], clerk: Int, ride: Journey?) -> Bool {
  any b in 0..journeys.size {
    any c in 0..b {
      b != clerk and c != clerk and are_aboard_together(ride, journeys[b], journeys[c])
    }
  }
}

spec fn are_aboard_together(first: Journey?, second: Journey?, third: Journey?) -> Bool {
  first is some(ride) and any tick in ride.boarded..ride.left {
    is_aboard(second, ride.car, tick) and is_aboard(third, ride.car, tick)
  }
}

// Three spans of time that overlap in pairs have a moment in common.
fn are_a_crowd(first: Journey?, second: Journey?, third: Journey?) -> Bool {
  claim result == are_aboard_together(first, second, third)

  (some(a), some(b), some(c)) = (first, second, third) else return false
  spec last_in = max(a.boarded, max(b.boarded, c.boarded))
  prove if a.shares_car_with(b) and b.shares_car_with(c) and a.shares_car_with(c) {
    is_aboard(second, a.car, last_in) and is_aboard(third, a.car, last_in)
  }

  a.shares_car_with(b) and b.shares_car_with(c) and a.shares_car_with(c)
}

// Whether this clerk is ever in a car with two others.
pub fn is_crowded(journeys: [Journey?], clerk: Int) -> Bool {
  require 0 <= clerk < journeys.size
  claim result == is_one_of_three(journeys, clerk)

  would_be_crowded(journeys, clerk, journeys[clerk])
}

pub fn would_be_crowded(journeys: [Journey?], clerk: Int, ride: Journey?) -> Bool {
  claim result == would_make_three(journeys, clerk, ride)

  for b in 0..journeys.size {
    for c in 0..b {
      if b != clerk and c != clerk and are_a_crowd(ride, journeys[b], journeys[c]) { return true }
    }
  }

  false
}

// Leaves out everyone who's in a crowd, since nothing says which of them doesn't belong.
pub fn without_crowds(journeys: [Journey?]) -> List<Journey?> {
  claim result.size == journeys.size
  claim every clerk in 0..journeys.size {
    result[clerk] == if is_one_of_three(journeys, clerk) { none } else { journeys[clerk] }
  }

  claim is_within_capacity(result)

  List.filled_by(journeys.size, clerk => if is_crowded(journeys, clerk) {
    none
  } else {
    journeys[clerk]
  })
}
