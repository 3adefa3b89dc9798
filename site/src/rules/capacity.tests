fn ride(car: Int, boarded: Int, left: Int) -> Journey? {
  Journey { boarded, car, destination: journey.Destination { floor: 1 }, left }
}

test "three in a car are all left out, and nobody else is" {
  journeys = [ride(0, 0, 3), ride(1, 0, 3), ride(0, 1, 4), none, ride(0, 2, 5)]
  expect without_crowds(journeys) == [none, ride(1, 0, 3), none, none, none]
}

test "a third clerk may step in as another steps out" {
  journeys = [ride(0, 0, 2), ride(0, 1, 4), ride(0, 2, 5)]
  expect without_crowds(journeys) == journeys
}
