import ./sample { small_morning, small_office }

test "a clerk can remember each thing about their own ride" {
  expected: List<Detail> = [
    :boarded_at(1), :left_at(6), :took_car(0), :set_off(true), :bound_for(3), :rode_for(5),
    :went_round(true),
  ]
  expect own_memories(small_office.shaft, small_morning, 1).map(memory => memory.detail) == expected
}

test "the sample morning has a shared ride, a full car and two passings" {
  // Clerk 3 passes both riders of car 0.
  expect encounters(small_office.shaft, small_morning).map(tellings => tellings[0]) == [
    Memory { teller: 1, detail: :rode_with(0) },
    Memory { teller: 2, detail: :let_go(0, 1, none) },
    Memory { teller: 3, detail: :passed(0, 3) },
    Memory { teller: 3, detail: :passed(1, 3) },
  ]
}

test "nobody remembers passing someone who's stepping out" {
  var morning = small_morning
  morning[3] = Journey { ..morning[3], destination: journey.Destination { floor: 3 }, left: 2 }
  expect passing(small_office.shaft, morning, 0, 3).is_empty()
}
