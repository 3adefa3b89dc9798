import ./sample { small_morning, small_office }

fn recalls(teller: Int, detail: Detail) -> Bool {
  Memory { teller, detail }.is_true(small_office.shaft, small_morning)
}

test "a memory of one's own ride is true only of that ride" {
  expect recalls(1, :boarded_at(1)) and not recalls(1, :boarded_at(6))
  expect recalls(1, :left_at(6)) and not recalls(1, :left_at(2))
  expect recalls(3, :took_car(6)) and not recalls(3, :took_car(1))
  expect recalls(3, :set_off(false)) and not recalls(1, :set_off(false))
  expect recalls(1, :bound_for(3)) and not recalls(1, :bound_for(4))
  expect recalls(1, :rode_for(5)) and not recalls(1, :rode_for(6))
  expect recalls(0, :kept_awake) and not recalls(1, :kept_awake)
  expect recalls(1, :went_round(true)) and not recalls(1, :went_round(false))
  expect not recalls(0, :went_round(true))
}

test "clerks remember whom they rode with" {
  expect recalls(2, :rode_alone) and not recalls(0, :rode_alone)
  expect recalls(0, :rode_with(1)) and not recalls(0, :rode_with(2))
  expect recalls(0, :rode_together(1, 2)) and not recalls(0, :rode_together(1, 3))
  expect recalls(1, :outstayed(0, 4)) and not recalls(1, :outstayed(0, 3))
  expect not recalls(0, :outstayed(1, 3))
  expect not recalls(0, :left_with(1)) and not recalls(2, :left_with(3))
}

fn links(detail: Detail, boarded: shaft.Tick, left: shaft.Tick) -> Bool {
  mine = Journey { ..small_morning[0], boarded, left }
  Memory { teller: 1, detail }.links(small_office.shaft, mine, small_morning[0])
}

test "clerks remember who stepped out beside them, or as they stepped in" {
  expect links(:left_with(0), 1, 3) and not links(:left_with(0), 1, 2)
  expect links(:replaced(0), 3, 5) and not links(:replaced(0), 2, 5)
}

test "clerks remember who passed them, and where" {
  expect recalls(3, :passed(0, 3)) and recalls(1, :passed(3, 3))
  expect not recalls(3, :passed(0, 2)) and not recalls(3, :passed(2, 3))
}

test "a clerk remembers the full car just ahead of their own" {
  expect recalls(2, :let_go(0, 1, none)) and recalls(2, :let_go(0, 1, 0))
  expect not recalls(2, :let_go(0, 1, 1)) and not recalls(2, :let_go(0, 3, none))
}

test "a memory is false if it names a clerk who doesn't exist" {
  stranger = each(-1, 4, 9)
  expect not recalls(stranger, :kept_awake)
  expect not recalls(0, :rode_with(stranger)) and not recalls(0, :rode_together(stranger, 2))
  expect not recalls(0, :replaced(stranger)) and not recalls(0, :left_with(stranger))
  expect not recalls(1, :outstayed(stranger, 4)) and not recalls(3, :passed(stranger, 3))
  expect not recalls(2, :let_go(0, stranger, none)) and not recalls(2, :let_go(stranger, 1, none))
}

test "a clerk isn't their own company, and can't fill a car by being named twice" {
  expect not recalls(0, :rode_with(0)) and not recalls(0, :rode_together(0, 3))
  expect not recalls(0, :left_with(0))
  expect not recalls(2, :let_go(0, 0, none)) and not recalls(2, :let_go(1, 1, 0))
}
