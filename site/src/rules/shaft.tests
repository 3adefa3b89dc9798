const shaft = Shaft { floors: 4 }

test "a car rises, crosses the loft, falls, and crosses the pit" {
  heights = List.filled_by(12, tick => shaft.height(0, tick))
  expect heights == [1, 2, 3, 4, 5, 4, 3, 2, 1, 0, 1, 2]
}

test "the cars reach a floor in order, on both sides" {
  expect List.filled_by(4, tick => shaft.car_at(2, tick, true)) == [9, 0, 1, 2]
  expect List.filled_by(4, tick => shaft.car_at(2, tick, false)) == [3, 4, 5, 6]
}

expect shaft.car_ahead(3) == 2
expect shaft.car_ahead(0) == 9
