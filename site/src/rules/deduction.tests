import ./sample { small_memories, small_morning, small_office }

const by_hand: List<Step> = [
  Step { clerk: 0, field: :time, cited: [0] },
  Step { clerk: 0, field: :destination, cited: [1, 4] },
  Step { clerk: 1, field: :car, cited: [1] },
  Step { clerk: 1, field: :destination, cited: [5] },
  Step { clerk: 2, field: :car, cited: [2] },
  Step { clerk: 2, field: :destination, cited: [6] },
  Step { clerk: 3, field: :car, cited: [3] },
  Step { clerk: 3, field: :destination, cited: [7] },
]

fn is_accepted(steps: [Step]) -> Bool {
  leads_to(small_office, small_memories, steps, small_morning)
}

test "a chain of sound steps is accepted" { expect is_accepted(by_hand) }

test "a chain that stops short is refused" { expect not is_accepted(by_hand[..each(0..8)]) }

test "a lucky guess is refused" {
  var steps = by_hand
  steps[each(0..8)].cited = []
  expect not is_accepted(steps)
}

test "a step can't rely on a field that's only found later" {
  expect not is_accepted(by_hand.reversed())
}

test "the steps lead to no other answer" {
  expect not leads_to(small_office, small_memories, by_hand, small_morning.reversed())
}
