import ./ledger
import ./sample { small_memories, small_morning, small_office }

fn fresh(memories: [Memory], max_cited: Int = 2) -> Solver {
  Solver(small_office, memories, ledger.blank(small_office), max_cited)
}

expect combinations([1, 2, 3], 2) == [[1, 2], [1, 3], [2, 3]]

test "the solver works out the sample morning, by steps that pass the check" {
  var solver = fresh(small_memories)
  steps = solver.run()
  expect solver.cards == small_morning.map(Card.describing)
  expect deduction.leads_to(small_office, small_memories, steps, small_morning)
}

test "the solver stops short sooner than guess" {
  var solver = fresh(small_memories[..7])
  _ = solver.run()
  expect solver.cards[3] is Card { boarded: some(1), car: some(6), destination: none, struck: [] }
  expect not solver.is_done()
}

test "the solver combines no more memories than it's allowed" {
  var solver = fresh(small_memories, max_cited: 1)
  expect solver.run().all(step => step.cited.size <= 1)
  expect solver.cards[0] is Card { boarded: some(0), car: some(0), destination: none, struck: [] }
}

expect fresh(small_memories).easiest_step() == Step { clerk: 0, field: :time, cited: [0] }

test "a meeting is no use until there's a car or a time for someone in it" {
  var solver = fresh([small_memories[1], small_memories[4]])
  expect solver.run().is_empty()
}
