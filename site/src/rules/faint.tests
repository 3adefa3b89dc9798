import ./choice { Choice, Field }
import ./journey { Destination }
import ./sample { card_with, small_morning, small_office }

fn missed(floor: Int) -> Choice { :destination(Destination { floor, is_missed: true }) }

// Car 0 leaves floor 1 at tick 0, is in the loft at tick 4, and is back at floor 2 at tick 7.
test "a faint ride lasts as long as the longest remaining journey" {
  cases: List<(List<Choice>, Tick)> = [
    ([], 7),
    ([missed(3), missed(4)], 7),
    ([missed(2)], 6),
    ([missed(2), missed(3), missed(4)], 3),
  ]
  for (struck, last) in cases {
    expect ride_for(small_office, 0, card_with([:time(0), :car(0)], struck: struck))
      == FaintRide { boarded: 0, car: 0, last }
  }
}

test "there's no faint ride without a time, a car and a remaining journey, or with a destination" {
  everywhere = Field.destination.choices(small_office, 0)
  for card in [
    card_with([:time(0)]),
    card_with([:car(0)]),
    card_with([:time(0), :car(1)]),
    card_with([:time(0), :car(8)]),
    card_with([:time(0), :car(0)], struck: everywhere),
    Card.describing(small_morning[0]),
  ] {
    expect ride_for(small_office, 0, card) is none
  }
}

fn frame(rides: Rides, clerk: Int, tick: Int) -> Text {
  if rides.is_tagged(clerk, tick) { return "T" }
  if rides.shown_in(clerk, tick) is none { "." } else { "F" }
}

// For ticks 0 to 8: F if the clerk's figure is in a car, T if their tag is, and otherwise a dot.
fn film(office: Office, cards: [Card]) -> List<Text> {
  rides = Rides(office, cards)
  List.filled_by(4, clerk => List.filled_by(9, tick => frame(rides, clerk, tick)).join(""))
}

test "settled clerks keep their places, and a faint rider is aboard whenever there's room" {
  third = card_with([:time(2), :car(0), :destination(Destination { floor: 4 })])
  cards = [card_with([:time(0), :car(0)]), Card.describing(small_morning[1]), third, card_with([])]
  expect film(small_office, cards) == ["FFTFFFFF.", ".FFFFF...", "..F......", "........."]
}

test "the room goes to whoever stepped in first, and in a tie to the earlier card" {
  office = Office { ..small_office, homes: [2, 2, 1, 4] }
  cards = [
    card_with([:time(1), :car(0)], struck: [missed(3), missed(4)]),
    card_with([:time(1), :car(0)]),
    card_with([:time(0), :car(0)]),
    card_with([:time(5), :car(0)]),
  ]
  expect film(office, cards) == [".FFF.....", ".TTTFFF..", "FFFFFFFF.", ".....TTFF"]
}

test "three full cards in one car aren't drawn in it, and so leave it to a faint rider" {
  var cards = small_morning.map(Card.describing)
  cards[2] = card_with([:time(2), :car(0), :destination(Destination { floor: 4 })])
  cards[3] = card_with([:time(5), :car(0)])
  expect film(small_office, cards) == [".........", ".........", ".........", ".....FFFF"]
}
