// Everything that the clerks could remember of a morning.
import ./journey { Journey }
import ./memory { Detail, Memory }
import ./shaft { Shaft }

pub fn own_memories(shaft: Shaft, morning: [Journey], teller: Int) -> List<Memory> {
  mine = morning[teller]
  details: List<Detail> = [
    :boarded_at(mine.boarded),
    :left_at(mine.left),
    :took_car(mine.car),
    :set_off(mine.starts_upward(shaft)),
    :bound_for(mine.destination.floor),
    :rode_for(mine.left - mine.boarded),
    :kept_awake,
    :went_round(mine.starts_upward(shaft)),
    :rode_alone,
  ]
  true_ones(shaft, morning, teller, details)
}

// Each meeting between clerks, as the different ways in which it could be told.
pub fn encounters(shaft: Shaft, morning: [Journey]) -> List<List<Memory>> {
  var found = List<List<Memory>>()
  for a in 0..morning.size {
    found.push(full_car(shaft, morning, a))
    for b in 0..a {
      found.push(shared_ride(shaft, morning, a, b) + shared_ride(shaft, morning, b, a))
      found.push(passing(shaft, morning, a, b) + passing(shaft, morning, b, a))
    }
  }

  found.filter(tellings => not tellings.is_empty())
}

fn shared_ride(shaft: Shaft, morning: [Journey], teller: Int, other: Int) -> List<Memory> {
  (mine, theirs) = (morning[teller], morning[other])
  details: List<Detail> = [
    :rode_with(other),
    :rode_together(other, min(mine.left, theirs.left) - max(mine.boarded, theirs.boarded)),
    :replaced(other),
    :left_with(other),
    :outstayed(other, theirs.destination.floor),
  ]
  true_ones(shaft, morning, teller, details)
}

// Players could differ on whether someone who's stepping in or out is passing by. So a clerk only
// remembers a passing in which both were in the middle of their rides.
pub fn passing_floors(shaft: Shaft, mine: Journey, theirs: Journey) -> List<Int> {
  var floors = List<Int>()
  for floor in 1..=shaft.floors {
    tick = mine.passes(theirs, shaft, floor) else continue
    if max(mine.boarded, theirs.boarded) < tick < min(mine.left, theirs.left) { floors.push(floor) }
  }

  floors
}

fn passing(shaft: Shaft, morning: [Journey], teller: Int, other: Int) -> List<Memory> {
  floors = passing_floors(shaft, morning[teller], morning[other])
  floors.map(floor => Memory { teller, detail: :passed(other, floor) })
}

// Who was in the car that left the clerk's floor just before their own came.
pub fn riders_ahead(shaft: Shaft, morning: [Journey], mine: Journey) -> List<Int> {
  car = shaft.car_ahead(mine.car)
  var riders = List<Int>()
  for clerk, ride in morning {
    if ride.car == car and ride.is_riding(mine.boarded - 1) { riders.push(clerk) }
  }

  riders
}

fn full_car(shaft: Shaft, morning: [Journey], teller: Int) -> List<Memory> {
  [first, second] = riders_ahead(shaft, morning, morning[teller]) else return []
  car = morning[first].car
  true_ones(shaft, morning, teller, [:let_go(first, second, none), :let_go(first, second, car)])
}

fn true_ones(shaft: Shaft, morning: [Journey], teller: Int, details: [Detail]) -> List<Memory> {
  details.map(detail => Memory { teller, detail }).filter(memory => memory.is_true(shaft, morning))
}
