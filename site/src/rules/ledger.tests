import ./sample { small_morning, small_office }

fn solved() -> List<Entry> { small_morning.map(Entry.describing) }

fn with_entry(clerk: Int, entry: Entry) -> List<Entry> {
  var entries = solved()
  entries[clerk] = entry
  entries
}

fn settled_clerks(entries: [Entry]) -> List<Bool> {
  settled_journeys(small_office, entries).map(ride => ride is not none)
}

test "a journey is settled once all three fields are filled" {
  expect settled_journeys(small_office, solved()) == small_morning.map(ride => some(ride))
  entries = with_entry(1, Entry { boarded: 1, car: 0 })
  expect settled_clerks(entries) == [true, false, true, true]
  expect problem(small_office, entries, each(0..4)) is none
}

test "a car has to be at the clerk's floor" {
  entries = with_entry(0, Entry { boarded: 1, car: 0, destination: Destination { floor: 4 } })
  expect problem(small_office, entries, 0) == Problem.car_elsewhere(0, 1)
  expect settled_clerks(entries) == [false, true, true, true]
  expect problem(small_office, with_entry(0, Entry { car: 7 }), 0) == Problem.car_never_comes(7)
}

test "a car has to be heading for the clerk's destination" {
  entries = with_entry(1, Entry { boarded: 1, car: 0, destination: Destination { floor: 1 } })
  expect problem(small_office, entries, 1) == Problem.wrong_way
}

test "a third rider unsettles all three" {
  entries = with_entry(2, Entry { boarded: 2, car: 0, destination: Destination { floor: 4 } })
  expect settled_clerks(entries) == [false, false, false, true]
  expect problem(small_office, entries, each(0..3)) == Problem.crowded
  expect problem(small_office, entries, 3) is none
}

test "stepping into a full car is objected to before there's a destination" {
  expect problem(small_office, with_entry(2, Entry { boarded: 2, car: 0 }), 2) == Problem.crowded
}

test "a card offers every time and car, and each other floor both plain and missed" {
  expect choices(small_office, 1, :time) == [0, 1, 2, 3, 4, 5].map(tick => Choice.time(tick))
  expect choices(small_office, 1, :car) == List.filled_by(10, car => Choice.car(car))
  expect choices(small_office, 1, :destination)
    == [false, true].flat_map(is_missed => [1, 3, 4].map(floor => Choice.destination(Destination {
      floor,
      is_missed,
    })))
}

test "striking what's written empties that field, and writing it again lifts just that strike" {
  (field, truth) = (each(Field.time, Field.car, Field.destination), small_morning[1])
  var entry = Entry { ..Entry.describing(truth), struck: [:time(0), :car(1)] }
  entry.toggle_strike(field.of(truth))
  expect Field.all.filter(it => not entry.has(it)) == [field]
  expect entry.struck == [:time(0), :car(1), field.of(truth)]
  entry.write(field.of(truth))
  expect entry.describes(truth) and entry.struck == [:time(0), :car(1)]
}

test "a second press lifts a strike, and doesn't write back what it emptied" {
  var entry = Entry { boarded: 1, car: 0 }
  for _ in 0..2 { entry.toggle_strike(:car(0)) }
  expect entry == Entry { boarded: 1 }
}

test "a full card is settled whatever else is struck" {
  entries = with_entry(1, Entry { ..solved()[1], struck: [:time(0), :car(1)] })
  expect settled_clerks(entries) == [true, true, true, true]
}

test "saved strikes are kept only if the card offers them" {
  kept =
    with_entry(1, Entry { struck: [:time(5), :car(9), :destination(Destination { floor: 4 })] })
  expect restore(small_office, kept) == kept
  stray = each(Choice.time(6), :car(10), :destination(Destination { floor: each(0, 2, 5) }))
  expect restore(small_office, with_entry(1, Entry { struck: [stray] })) == blank(small_office)
}

test "the notes are blamed only if the fields alone would leave a journey" {
  for (entry, expected) in [
    (Entry { boarded: 2, struck: [:car(1), :car(5)] }, Problem.struck_out),
    (Entry { car: 1, struck: [:time(2)] }, Problem.struck_out),
    (Entry { boarded: 2, car: 0, struck: [:car(1), :car(5)] }, Problem.car_elsewhere(0, 2)),
    (
      Entry { car: 0, destination: Destination { floor: 1 }, struck: [:time(1)] },
      Problem.wrong_way,
    ),
  ] {
    expect problem(small_office, with_entry(1, entry), 1) == expected
  }
}

test "striking the last car that has room is objected to" {
  expect problem(small_office, with_entry(2, Entry { boarded: 2 }), 2) is none
  entries = with_entry(2, Entry { boarded: 2, struck: [:car(6)] })
  expect problem(small_office, entries, 2) == Problem.crowded
  expect settled_clerks(entries) == [true, true, false, true]
}
