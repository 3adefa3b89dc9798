import ./journey { Destination }
import ./sample { card_with, settled_clerks, small_office, solved_but_for }

test "a car has to be at the clerk's floor" {
  cards = solved_but_for(0, card_with([:time(1), :car(0), :destination(Destination { floor: 4 })]))
  expect to_card(small_office, cards, 0) == Objection.car_elsewhere(0, 1)
  expect settled_clerks(cards) == [false, true, true, true]
  expect to_card(small_office, solved_but_for(0, card_with([:car(7)])), 0)
    == Objection.car_never_comes(7)
}

test "a car has to be heading for the clerk's destination" {
  cards = solved_but_for(1, card_with([:time(1), :car(0), :destination(Destination { floor: 1 })]))
  expect to_card(small_office, cards, 1) == Objection.wrong_way
}

test "a third rider unsettles all three" {
  cards = solved_but_for(2, card_with([:time(2), :car(0), :destination(Destination { floor: 4 })]))
  expect settled_clerks(cards) == [false, false, false, true]
  expect to_card(small_office, cards, each(0..3)) == Objection.crowded
  expect to_card(small_office, cards, 3) is none
}

test "stepping into a full car is objected to before there's a destination" {
  expect to_card(small_office, solved_but_for(2, card_with([:time(2), :car(0)])), 2)
    == Objection.crowded
}

test "the notes are blamed only if the fields alone would leave a journey" {
  for (card, expected) in [
    (card_with([:time(2)], struck: [:car(1), :car(5)]), Objection.struck_out),
    (card_with([:car(1)], struck: [:time(2)]), Objection.struck_out),
    (card_with([:time(2), :car(0)], struck: [:car(1), :car(5)]), Objection.car_elsewhere(0, 2)),
    (
      card_with([:car(0), :destination(Destination { floor: 1 })], struck: [:time(1)]),
      Objection.wrong_way,
    ),
  ] {
    expect to_card(small_office, solved_but_for(1, card), 1) == expected
  }
}

test "striking the last car that has room is objected to" {
  expect to_card(small_office, solved_but_for(2, card_with([:time(2)])), 2) is none
  cards = solved_but_for(2, card_with([:time(2)], struck: [:car(6)]))
  expect to_card(small_office, cards, 2) == Objection.crowded
  expect settled_clerks(cards) == [true, true, false, true]
}
