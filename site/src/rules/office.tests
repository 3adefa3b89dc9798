import ./model

// It has a clerk on each floor. With four floors or more, it keeps the hours of a level.
fn staffed(floors: shaft.FloorCount) -> Office {
  homes = List.filled_by(floors, at => at + 1)
  Office { shaft: Shaft { floors }, homes, last_boarding: 2 * floors - 3 }
}

test "at each tick a clerk can set off for any other floor, and miss it or not" {
  floors = each(2..=6)
  (building, clerk) = (staffed(floors), each(0..floors))
  journeys = building.journeys(clerk)
  expect journeys.size == (building.last_boarding + 1) * (floors - 1) * 2
  expect Set.of(journeys.map(ride => (ride.boarded, ride.destination))).size == journeys.size
  expect journeys.all(ride => building.permits(clerk, ride))
  for ride in journeys {
    trail = model.act_out(floors, [ride]).trails[0]
    expect (trail[0].height, trail[trail.size - 1].tick) == (clerk + 1, Int(ride.left))
  }
}

test "the clock runs just long enough for the longest ride" {
  building = staffed(each(2..=6))
  rides = building.homes.flat_map(floor => building.journeys(floor - 1))
  expect rides.map(ride => ride.left).max() == building.last_tick()
}
