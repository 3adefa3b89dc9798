import ./sample { small_morning, small_office }

fn solved() -> List<Card> { small_morning.map(Card.describing) }

fn with_card(clerk: Int, card: Card) -> List<Card> {
  var cards = solved()
  cards[clerk] = card
  cards
}

fn settled_clerks(cards: [Card]) -> List<Bool> {
  settled_journeys(small_office, cards).map(ride => ride is not none)
}

test "a journey is settled once all three fields are filled" {
  expect settled_journeys(small_office, solved()) == small_morning.map(ride => some(ride))
  cards = with_card(1, Card { boarded: 1, car: 0 })
  expect settled_clerks(cards) == [true, false, true, true]
  expect problem(small_office, cards, each(0..4)) is none
}

test "a car has to be at the clerk's floor" {
  cards = with_card(0, Card { boarded: 1, car: 0, destination: Destination { floor: 4 } })
  expect problem(small_office, cards, 0) == Problem.car_elsewhere(0, 1)
  expect settled_clerks(cards) == [false, true, true, true]
  expect problem(small_office, with_card(0, Card { car: 7 }), 0) == Problem.car_never_comes(7)
}

test "a car has to be heading for the clerk's destination" {
  cards = with_card(1, Card { boarded: 1, car: 0, destination: Destination { floor: 1 } })
  expect problem(small_office, cards, 1) == Problem.wrong_way
}

test "a third rider unsettles all three" {
  cards = with_card(2, Card { boarded: 2, car: 0, destination: Destination { floor: 4 } })
  expect settled_clerks(cards) == [false, false, false, true]
  expect problem(small_office, cards, each(0..3)) == Problem.crowded
  expect problem(small_office, cards, 3) is none
}

test "stepping into a full car is objected to before there's a destination" {
  expect problem(small_office, with_card(2, Card { boarded: 2, car: 0 }), 2) == Problem.crowded
}

test "a card offers every time and car, and each other floor both plain and missed" {
  expect choices(small_office, 1, :time) == [0, 1, 2, 3, 4, 5].map(tick => Choice.time(tick))
  expect choices(small_office, 1, :car) == List.filled_by(10, car => Choice.car(car))
  expect choices(small_office, 1, :destination)
    == [false, true].flat_map(is_missed => [1, 3, 4].map(floor => Choice.destination(Destination {
      floor,
      is_missed,
    })))
}

test "striking what's written empties that field, and writing it again lifts just that strike" {
  (field, truth) = (each(Field.time, Field.car, Field.destination), small_morning[1])
  var card = Card { ..Card.describing(truth), struck: [:time(0), :car(1)] }
  card.toggle_strike(field.of(truth))
  expect Field.all.filter(it => not card.has(it)) == [field]
  expect card.struck == [:time(0), :car(1), field.of(truth)]
  card.write(field.of(truth))
  expect card.describes(truth) and card.struck == [:time(0), :car(1)]
}

test "a second press lifts a strike, and doesn't write back what it emptied" {
  var card = Card { boarded: 1, car: 0 }
  for _ in 0..2 { card.toggle_strike(:car(0)) }
  expect card == Card { boarded: 1 }
}

test "a full card is settled whatever else is struck" {
  cards = with_card(1, Card { ..solved()[1], struck: [:time(0), :car(1)] })
  expect settled_clerks(cards) == [true, true, true, true]
}

test "saved strikes are kept only if the card offers them" {
  kept = with_card(1, Card { struck: [:time(5), :car(9), :destination(Destination { floor: 4 })] })
  expect restore(small_office, kept) == kept
  stray = each(Choice.time(6), :car(10), :destination(Destination { floor: each(0, 2, 5) }))
  expect restore(small_office, with_card(1, Card { struck: [stray] })) == blank(small_office)
}

test "the notes are blamed only if the fields alone would leave a journey" {
  for (card, expected) in [
    (Card { boarded: 2, struck: [:car(1), :car(5)] }, Problem.struck_out),
    (Card { car: 1, struck: [:time(2)] }, Problem.struck_out),
    (Card { boarded: 2, car: 0, struck: [:car(1), :car(5)] }, Problem.car_elsewhere(0, 2)),
    (Card { car: 0, destination: Destination { floor: 1 }, struck: [:time(1)] }, Problem.wrong_way),
  ] {
    expect problem(small_office, with_card(1, card), 1) == expected
  }
}

test "striking the last car that has room is objected to" {
  expect problem(small_office, with_card(2, Card { boarded: 2 }), 2) is none
  cards = with_card(2, Card { boarded: 2, struck: [:car(6)] })
  expect problem(small_office, cards, 2) == Problem.crowded
  expect settled_clerks(cards) == [true, true, false, true]
}
