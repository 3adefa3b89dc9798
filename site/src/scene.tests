const four_floors = Shaft { floors: 4 }

fn rounded(point: Point) -> (F64, F64) { (point.x.round(), point.y.round()) }

test "a car is drawn rising on the left, in the loft, falling on the right and in the pit" {
  expect rounded(car_point(four_floors, 0, 0.5)) == (-60.0, -90.0)
  expect rounded(car_point(four_floors, 0, 4.0)) == (0.0, -300.0)
  expect rounded(car_point(four_floors, 0, 6.0)) == (60.0, -180.0)
  expect rounded(car_point(four_floors, 0, 9.0)) == (0.0, 0.0)
}

test "a car doesn't jump as one tick gives way to the next" {
  time = F64(each(1..=10))
  expect rounded(car_point(four_floors, 0, time - 0.001))
    == rounded(car_point(four_floors, 0, time))
}
