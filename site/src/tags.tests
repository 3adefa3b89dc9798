import ./rules/ledger
import ./rules/puzzle { Puzzle }

test "six tags on one car leave its riders and each other clear" {
  office = Office { ..Puzzle(:chief, 1).office, homes: List.filled(8, 1) }
  var cards = ledger.blank(office)
  for edit card in cards {
    card.write(:time(0))
    card.write(:car(0))
  }

  placed = List.filled_by(8, clerk => of_clerk(office, Rides(office, cards), clerk, 0.0))
  expect placed.filter_map(found => found.map(at => (at.x, at.y))) == [
    (-79.0, -108.0), (-41.0, -108.0), (-16.0, -108.0), (-16.0, -93.0), (-16.0, -78.0),
    (-16.0, -63.0),
  ]
}
