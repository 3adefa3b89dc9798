import ./rules/memory { Topic }
import ./rules/model
import ./rules/puzzle { Puzzle }

test "a case's name reads back" (id: CaseId) { expect CaseId.parse(id.slug()) == id }

expect CaseId.parse(each("", "junior", "junior-0", "junior-501", "boss-1", "chief-x")) is none
expect CaseId {}.plus(-1).number == 500 and CaseId { number: 500 }.plus(1).number == 1

test "every case that can be opened passes its check, has every kind of memory, and can be acted out" {
  set_time_limit(10m)
  difficulty = each(Level.junior, Level.senior, Level.chief)
  for number in 1..=cases_per_level {
    made = Puzzle(difficulty, number)
    expect Topic.all.all(topic => made.memories.any(clue => clue.topic() == topic))
    model.expect_to_act_out(made)
  }
}
