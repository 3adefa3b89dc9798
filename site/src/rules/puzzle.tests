import ./sample { small_memories, small_morning, small_office }

test "the sample morning makes a case, which only its answer solves" {
  sample_case = Puzzle.checked(small_office, small_memories, small_morning, 2) else panic("refused")
  var entries = small_morning.map(Entry.describing)
  expect sample_case.is_solved_by(entries)
  entries[1].destination = journey.Destination { floor: 3 }
  expect not sample_case.is_solved_by(entries)
}

test "a case is refused if it needs a guess, is too hard, or has a false memory" {
  expect Puzzle.checked(small_office, small_memories[..7], small_morning, 2) is none
  expect Puzzle.checked(small_office, small_memories, small_morning, 1) is none
  lie = Memory { teller: 0, detail: :rode_alone }
  expect Puzzle.checked(small_office, small_memories + [lie], small_morning, 2) is none
}

test "a case is refused if a memory names a stranger, its own teller, or one clerk twice" {
  nonsense = each(
    Memory { teller: 0, detail: :rode_with(9) },
    Memory { teller: 0, detail: :rode_with(0) },
    Memory { teller: 2, detail: :let_go(0, 0, none) },
  )
  expect Puzzle.checked(small_office, small_memories + [nonsense], small_morning, 2) is none
}

test "every clerk speaks, and every case has every kind of memory" (level: Level, number: u16) {
  memories = Puzzle(level, number).memories
  expect Set.of(memories.map(clue => clue.teller)).size == level.clerks
  expect memory.Topic.all.all(topic => memories.any(clue => clue.topic() == topic))
}

// This turns a real ring of cars, and uses none of the rules' arithmetic.
test "a case's answer can be acted out in a model elevator" (level: Level, number: u16) {
  made = Puzzle(level, number)
  floors = List.filled_by(level.floors, at => at + 1)
  heights = floors + [level.floors + 1] + floors.reversed() + [0]
  var cars = [0] + List.filled_by(heights.size - 1, at => at + 1).reversed()
  var riders = List.filled(cars.size, List<Int>())
  var is_dozing = made.answer.map(ride => ride.destination.is_missed)
  var left = List.filled(level.clerks, -1)

  for tick in 0..=made.office.last_tick() {
    for place, car in cars {
      for clerk in copy riders[car] {
        if made.answer[clerk].destination.floor != heights[place] { continue }
        if replace(edit is_dozing[clerk], false) { continue }
        riders[car].retain(other => other != clerk)
        left[clerk] = tick
      }

      for clerk, ride in made.answer {
        if ride.boarded != tick or ride.car != car { continue }
        expect made.office.homes[clerk] == heights[place]
        riders[car].push(clerk)
      }

      expect riders[car].size <= 2
    }

    cars = [cars[cars.size - 1]] + cars[..cars.size - 1]
  }

  expect left == made.answer.map(ride => Int(ride.left))
}
