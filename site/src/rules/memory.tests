import random
import ./level { Level }
import ./model
import ./office
import ./rush
import ./sample { small_morning, small_office }

fn recalls(teller: Int, detail: Detail) -> Bool {
  Memory { teller, detail }.is_true(small_office.shaft, small_morning)
}

test "a memory of one's own ride is true only of that ride" {
  expect recalls(1, :boarded_at(1)) and not recalls(1, :boarded_at(6))
  expect recalls(1, :left_at(6)) and not recalls(1, :left_at(2))
  expect recalls(3, :took_car(6)) and not recalls(3, :took_car(1))
  expect recalls(3, :set_off(false)) and not recalls(1, :set_off(false))
  expect recalls(1, :bound_for(3)) and not recalls(1, :bound_for(4))
  expect recalls(1, :rode_for(5)) and not recalls(1, :rode_for(6))
  expect recalls(0, :kept_awake) and not recalls(1, :kept_awake)
  expect recalls(1, :went_round(true)) and not recalls(1, :went_round(false))
  expect not recalls(0, :went_round(true))
}

test "clerks remember whom they rode with" {
  expect recalls(2, :rode_alone) and not recalls(0, :rode_alone)
  expect recalls(0, :rode_with(1)) and not recalls(0, :rode_with(2))
  expect recalls(0, :rode_together(1, 2)) and not recalls(0, :rode_together(1, 3))
  expect recalls(1, :outstayed(0, 4)) and not recalls(1, :outstayed(0, 3))
  expect not recalls(0, :outstayed(1, 3))
  expect not recalls(0, :left_with(1)) and not recalls(2, :left_with(3))
}

fn links(detail: Detail, boarded: shaft.Tick, left: shaft.Tick) -> Bool {
  mine = Journey { ..small_morning[0], boarded, left }
  Memory { teller: 1, detail }.links(small_office.shaft, mine, small_morning[0])
}

test "clerks remember who stepped out beside them, or as they stepped in" {
  expect links(:left_with(0), 1, 3) and not links(:left_with(0), 1, 2)
  expect links(:replaced(0), 3, 5) and not links(:replaced(0), 2, 5)
}

test "clerks remember who passed them, and where" {
  expect recalls(3, :passed(0, 3)) and recalls(1, :passed(3, 3))
  expect not recalls(3, :passed(0, 2)) and not recalls(3, :passed(2, 3))
}

test "a clerk remembers the full car just ahead of their own" {
  expect recalls(2, :let_go(0, 1, none)) and recalls(2, :let_go(0, 1, 0))
  expect not recalls(2, :let_go(0, 1, 1)) and not recalls(2, :let_go(0, 3, none))
}

test "a memory is false if it names a clerk who doesn't exist" {
  stranger = each(-1, 4, 9)
  expect not recalls(stranger, :kept_awake)
  expect not recalls(0, :rode_with(stranger)) and not recalls(0, :rode_together(stranger, 2))
  expect not recalls(0, :replaced(stranger)) and not recalls(0, :left_with(stranger))
  expect not recalls(1, :outstayed(stranger, 4)) and not recalls(3, :passed(stranger, 3))
  expect not recalls(2, :let_go(0, stranger, none)) and not recalls(2, :let_go(stranger, 1, none))
}

test "a clerk isn't their own company, and can't fill a car by being named twice" {
  expect not recalls(0, :rode_with(0)) and not recalls(0, :rode_together(0, 3))
  expect not recalls(0, :left_with(0))
  expect not recalls(2, :let_go(0, 0, none)) and not recalls(2, :let_go(1, 1, 0))
}

// Anything that a clerk might say, true or not, with each number running past both of its ends.
fn sayings(building: Shaft, clerks: Int) -> List<Detail> {
  var details: List<Detail> = [
    :set_off(true), :set_off(false), :kept_awake, :went_round(true), :went_round(false),
    :rode_alone,
  ]
  for n in -1..=2 * building.car_count() {
    details.extend([:boarded_at(n), :left_at(n), :took_car(n), :bound_for(n), :rode_for(n)])
  }

  for other in -1..=clerks {
    details.extend([:rode_with(other), :replaced(other), :left_with(other)])
    for ticks in -1..=building.car_count() { details.push(:rode_together(other, ticks)) }
    for floor in 0..=building.loft() {
      details.extend([:outstayed(other, floor), :passed(other, floor)])
    }

    for second in -1..=clerks { details.push(:let_go(other, second, none)) }
    for car in -1..=building.car_count() { details.push(:let_go(other, other + 1, car)) }
  }

  details
}

// The memories that the rules call true and the model false, or the other way about.
fn disputed(building: Shaft, morning: [Journey], details: [Detail]) -> List<Memory> {
  film = model.act_out(building.floors, morning)
  var found = List<Memory>()
  for teller in 0..morning.size {
    for detail in details {
      memory = Memory { teller, detail }
      if memory.is_true(building, morning) != film.shows(memory) { found.push(memory) }
    }
  }

  found
}

fn rides_until(building: Shaft, last_boarding: Int) -> List<Journey> {
  var rides = List<Journey>()
  for tick in 0..=last_boarding {
    for car in 0..building.car_count() { rides.append(office.rides_from(building, tick, car)) }
  }

  rides
}

test "every memory means what it does in the model, for every way that two rides can meet" {
  set_time_limit(5m)
  building = Shaft { floors: each(2, 3, 4) }
  (details, later) = (sayings(building, 2), rides_until(building, building.car_count()))
  for first in rides_until(building, 0) {
    for second in later { expect disputed(building, [first, second], details) == [] }
  }
}

test "a memory of a full car means what it does in the model, whoever comes along" {
  set_time_limit(5m)
  building = Shaft { floors: 3 }
  details = sayings(building, 3).filter(detail => detail is :let_go(_, _, _) | :rode_alone)
  later = rides_until(building, 6)
  for first in rides_until(building, 0) {
    for second in later.filter(ride => ride.car == first.car) {
      for third in later {
        expect disputed(building, [first, second, third], details) == []
      }
    }
  }
}

test "every memory means what it does in the model, in a whole morning's rush" (
  difficulty: Level,
  seed: u16,
) {
  var rng = random.new(seed)
  (building, morning) = (Shaft { floors: difficulty.floors }, rush.invent(difficulty, edit rng))
  expect disputed(building, morning, sayings(building, difficulty.clerks)) == []
}
