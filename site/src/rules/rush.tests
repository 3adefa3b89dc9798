test "a rush has its level's clerks and dreamers, and someone goes over the top" (
  seed: u16,
  level: Level,
) {
  var rng = random.new(seed)
  morning = invent(level, edit rng)
  expect morning.size == level.clerks
  expect morning.count(ride => ride.destination.is_missed) == level.dreamers
  expect morning.any(ride => ride.goes_over_the_top(Shaft { floors: level.floors }))
  for ride in morning {
    expect morning.count(other => other.car == ride.car and other.is_riding(ride.boarded)) <= 2
  }
}
