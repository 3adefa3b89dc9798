import ./choice { Field }
import ./objection
import ./sample { card_with, settled_clerks, small_morning, small_office, solved_but_for }

test "a journey is settled once all three fields are filled" {
  expect settled_journeys(small_office, small_morning.map(Card.describing))
    == small_morning.map(ride => some(ride))
  cards = solved_but_for(1, card_with([:time(1), :car(0)]))
  expect settled_clerks(cards) == [true, false, true, true]
  expect objection.to_card(small_office, cards, each(0..4)) is none
}

test "a full card is settled whatever else is struck" {
  written = Field.all.map(field => field.of(small_morning[1]))
  cards = solved_but_for(1, card_with(written, struck: [:time(0), :car(1)]))
  expect settled_clerks(cards) == [true, true, true, true]
}
