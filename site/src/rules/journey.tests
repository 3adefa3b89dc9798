const four_floors = Shaft { floors: 4 }

fn ride(boarded: Int, car: Int, floor: Int, is_missed: Bool = false) -> Journey {
  Journey.plan(four_floors, boarded, car, Destination { floor, is_missed })
    else panic("no such ride")
}

test "a clerk who misses a floor on the way up goes over the top" {
  expect ride(0, 0, 3).left == 2
  expect ride(0, 0, 3, is_missed: true).left == 6
  expect ride(0, 0, 3, is_missed: true).goes_over_the_top(four_floors)
}

test "a clerk who misses a floor on the way down goes through the pit" {
  // Car 5 is falling past floor 4 at tick 0.
  expect ride(0, 5, 1).left == 3
  expect ride(0, 5, 1, is_missed: true).left == 5
  expect not ride(0, 5, 1, is_missed: true).goes_over_the_top(four_floors)
}

test "nobody sets off the wrong way, for their own floor, or for the loft" {
  expect Journey.plan(four_floors, 1, 0, Destination { floor: each(1, 2, 5) }) is none
}

test "nobody steps in from the loft or the pit" {
  expect Journey.plan(four_floors, each(4, 9), 0, Destination { floor: 2 }) is none
}

test "taking the place of someone who steps out isn't riding with them" {
  expect ride(0, 0, 3).shares_car_with(ride(1, 0, 4))
  expect not ride(0, 0, 3).shares_car_with(ride(2, 0, 4))
  expect not ride(0, 0, 3).shares_car_with(ride(1, 1, 4))
}

test "clerks pass only where they're level, and on opposite sides" {
  (rising, falling) = (ride(0, 0, 4), ride(1, 6, 1))
  expect rising.passes(falling, four_floors, 3) == 2
  expect rising.passes(falling, four_floors, 2) is none
  expect rising.passes(ride(1, 0, 4), four_floors, 3) is none
  expect ride(0, 0, 2).passes(falling, four_floors, 3) is none
}
