import ./choice { Choice }
import ./journey { Destination }
import ./sample { card_with, small_office, solved_but_for }

test "saved strikes are kept only if the card offers them" {
  kept = solved_but_for(1, card_with([], struck: [
    :time(5),
    :car(9),
    :destination(Destination { floor: 4 }),
  ]))
  expect restore(small_office, kept) == kept
  stray = each(Choice.time(6), :car(10), :destination(Destination { floor: each(0, 2, 5) }))
  expect restore(small_office, solved_but_for(1, card_with([], struck: [stray])))
    == blank(small_office)
}
