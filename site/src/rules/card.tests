import ./sample { small_morning, small_office }

test "striking what's written empties that field, and writing it again lifts just that strike" {
  (field, truth) = (each(Field.time, Field.car, Field.destination), small_morning[1])
  var card = Card { ..Card.describing(truth), struck: [:time(0), :car(1)] }
  card.toggle_strike(field.of(truth))
  expect Field.all.filter(it => not card.has(it)) == [field]
  expect card.struck == [:time(0), :car(1), field.of(truth)]
  card.write(field.of(truth))
  expect card.describes(truth) and card.struck == [:time(0), :car(1)]
}

test "a second press lifts a strike, and doesn't write back what it emptied" {
  var card = Card { boarded: 1, car: 0 }
  for _ in 0..2 { card.toggle_strike(:car(0)) }
  expect card == Card { boarded: 1 }
}

// At tick 1, car 0 is rising past clerk 1's floor, and car 4 is on its way down.
test "the remaining journeys agree with the entries, and use nothing struck" {
  card = Card { boarded: 1, struck: [:car(0), :destination(Destination { floor: 1 })] }
  missed = Destination { floor: 1, is_missed: true }
  expect card.remaining_journeys(small_office, 1)
    == [Journey { boarded: 1, car: 4, destination: missed, left: 4 }]
  expect Card.blank().remaining_journeys(small_office, 1) == small_office.journeys(1)
}
