import ../case_id
import ./memory { Topic }
import ./model
import ./sample { small_memories, small_morning, small_office }

test "the sample morning makes a case, which only its answer solves" {
  sample_case = Puzzle.checked(small_office, small_memories, small_morning, 2) else panic("refused")
  var cards = small_morning.map(Card.describing)
  expect sample_case.is_solved_by(cards)
  cards[1].toggle_strike(:car(5))
  expect sample_case.is_solved_by(cards)
  cards[1].write(:destination(journey.Destination { floor: 3 }))
  expect not sample_case.is_solved_by(cards)
}

test "a case is refused if it needs a guess, is too hard, or has a false memory" {
  expect Puzzle.checked(small_office, small_memories[..7], small_morning, 2) is none
  expect Puzzle.checked(small_office, small_memories, small_morning, 1) is none
  lie = Memory { teller: 0, detail: :rode_alone }
  expect Puzzle.checked(small_office, small_memories + [lie], small_morning, 2) is none
}

test "a case is refused if a memory names a stranger, its own teller, or one clerk twice" {
  nonsense = each(
    Memory { teller: 0, detail: :rode_with(9) },
    Memory { teller: 0, detail: :rode_with(0) },
    Memory { teller: 2, detail: :let_go(0, 0, none) },
  )
  expect Puzzle.checked(small_office, small_memories + [nonsense], small_morning, 2) is none
}

test "every clerk speaks, and every case has every kind of memory" (level: Level, number: u16) {
  memories = Puzzle(level, number).memories
  expect Set.of(memories.map(memory => memory.teller)).size == level.clerks
  expect Topic.all.all(topic => memories.any(memory => memory.topic() == topic))
}

test "a case's answer and its memories can be acted out in a model elevator" (
  level: Level,
  number: u16,
) {
  model.expect_to_act_out(Puzzle(level, number))
}

test "every case that can be opened passes its check, has every kind of memory, and can be acted out" {
  set_time_limit(10m)
  difficulty = each(Level.junior, Level.senior, Level.chief)
  for number in 1..=case_id.cases_per_level {
    puzzle = Puzzle(difficulty, number)
    expect Topic.all.all(topic => puzzle.memories.any(memory => memory.topic() == topic))
    model.expect_to_act_out(puzzle)
  }
}
