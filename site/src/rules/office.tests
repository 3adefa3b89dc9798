const small = Office { shaft: Shaft { floors: 4 }, homes: [1, 2, 3, 4], last_boarding: 5 }

test "at each tick a clerk can set off for any other floor, and miss it or not" {
  clerk = each(0..4)
  journeys = small.journeys(clerk)
  expect journeys.size == 6 * 3 * 2
  expect journeys.all(ride => small.permits(clerk, ride))
}

test "the clock runs just long enough for the longest ride" {
  latest = [0, 1, 2, 3].flat_map(clerk => small.journeys(clerk)).map(ride => ride.left).max()
  expect latest == small.last_tick()
}
