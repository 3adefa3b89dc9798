import ./journey { Destination }
import ./ledger
import ./sample { small_office }

fn having(wanted: Standing, clerk: Int, card: Card) -> List<Choice> {
  shown = Field.all.flat_map(field => for_field(small_office, clerk, card, field))
  shown.filter(note => note.standing == wanted).map(note => note.choice)
}

// Clerk 0 is on floor 1, where car 0 sets off at tick 0, car 1 at tick 1, and so on.
test "a car that never leaves the clerk's floor is dimmed from the start, and can be struck" {
  var card = copy ledger.blank(small_office)[0]
  expect having(:dimmed, 0, card) == [:car(6), :car(7), :car(8), :car(9)]
  card.toggle_strike(:car(7))
  expect having(:dimmed, 0, card) == [:car(6), :car(8), :car(9)]
  expect having(:struck, 0, card) == [:car(7)]
}

// At tick 1, cars 0 and 4 are at clerk 1's floor, and only car 4 is on its way down.
test "entries and strikes dim choices together" {
  var card = copy ledger.blank(small_office)[1]
  card.write(:time(1))
  card.toggle_strike(:car(0))
  card.toggle_strike(:destination(Destination { floor: 1 }))
  expect having(:remaining, 1, card)
    == [:time(1), :car(4), :destination(Destination { floor: 1, is_missed: true })]
  card.toggle_strike(:car(4))
  expect having(:remaining, 1, card) == []
}
