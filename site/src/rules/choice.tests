import ./sample { small_office }

test "a card offers every time and car, and each other floor both plain and missed" {
  expect Field.time.choices(small_office, 1) == [0, 1, 2, 3, 4, 5].map(tick => Choice.time(tick))
  expect Field.car.choices(small_office, 1) == List.filled_by(10, car => Choice.car(car))
  expect Field.destination.choices(small_office, 1)
    == [false, true].flat_map(is_missed => [1, 3, 4].map(floor => Choice.destination(Destination {
      floor,
      is_missed,
    })))
}
