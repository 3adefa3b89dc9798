// The rule that a car holds at most two clerks.
import ./journey { Journey }

spec fn is_aboard(journey: Journey?, car: Int, tick: Int) -> Bool {
  journey is some(ride) and ride.car == car and ride.boarded <= tick < ride.left
}

// No three clerks are ever in the same car at the same tick.
pub spec fn is_within_capacity(journeys: [Journey?]) -> Bool {
  every a in 0..journeys.size {
    every b in 0..a {
      every c in 0..b {
        every car: Int {
          every tick: Int {
            not (is_aboard(journeys[a], car, tick)
              and is_aboard(journeys[b], car, tick)
              and is_aboard(journeys[c], car, tick))
          }
        }
      }
    }
  }
}

// Three spans of time that overlap in pairs have a moment in common.
fn are_a_crowd(first: Journey?, second: Journey?, third: Journey?) -> Bool {
  (some(a), some(b), some(c)) = (first, second, third) else return false
  a.shares_car_with(b) and b.shares_car_with(c) and a.shares_car_with(c)
}

// Whether this clerk is ever in a car with two others.
pub fn is_crowded(journeys: [Journey?], clerk: Int) -> Bool {
  claim result == any b in 0..journeys.size {
    any c in 0..b {
      b != clerk and c != clerk and are_a_crowd(journeys[clerk], journeys[b], journeys[c])
    }
  }

  for b in 0..journeys.size {
    for c in 0..b {
      if b != clerk and c != clerk and are_a_crowd(journeys[clerk], journeys[b], journeys[c]) {
        return true
      }
    }
  }

  false
}

// Leaves out everyone who's in a crowd, since nothing says which of them doesn't belong.
pub fn without_crowds(journeys: [Journey?]) -> List<Journey?> {
  claim result.size == journeys.size
  claim every clerk in 0..journeys.size {
    result[clerk] == if is_crowded(journeys, clerk) { none } else { journeys[clerk] }
  }

  claim is_within_capacity(result)

  List.filled_by(journeys.size, clerk => if is_crowded(journeys, clerk) {
    none
  } else {
    journeys[clerk]
  })
}
