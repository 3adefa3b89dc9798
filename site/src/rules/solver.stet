// Looks for deductions, both to set cases and to give hints. A single step is proved sound, but a
// whole run isn't, so a case's steps are checked afterward by deduction.stet.
import ./card { Card }
import ./choice { Field }
import ./deduction { Options, Step }
import ./journey { Journey }
import ./memory { Memory }
import ./office { Office }
import ./shaft { Shaft }

// `max_cited` is how many memories one step may combine.
pub type Solver {
  shaft: Shaft,
  memories: List<Memory>,
  max_cited: Int,
  options: Options,
  pub readonly cards: List<Card>,
}

// `example` is a journey that has the value which the step arrives at.
type Finding { step: Step, example: Journey }

pub fn Solver.new(office: Office, memories: [Memory], cards: [Card], max_cited: Int) -> Solver {
  Solver {
    shaft: office.shaft,
    memories,
    max_cited,
    options: deduction.options_for(office, cards),
    cards,
  }
}

pub fn Solver.is_done(self) -> Bool { @cards.all(Card.is_complete) }

// Fills in all that can be deduced, and returns the steps in order.
pub fn Solver.run(edit self) -> List<Step> {
  var steps = List<Step>()
  loop {
    count_before = steps.size
    for clerk in 0..@cards.size {
      while @find(clerk) is some(finding) {
        @write_down(finding)
        steps.push(finding.step)
      }
    }

    if steps.size == count_before { return steps }
  }
}

// Whether this morning fits the fields so far, and the memories at these positions.
pub spec fn Solver.leaves_open(self, cited: [Int], morning: [Journey]) -> Bool {
  deduction.covers(@options, morning) and deduction.bears_out(@shaft, @memories, cited, morning)
}

// Whether the step is about a blank field, keeps to the limit on memories, and leaves no choice.
pub spec fn Solver.can_take(self, step: Step) -> Bool {
  0 <= step.clerk < @cards.size
    and not @cards[step.clerk].has(step.field)
    and step.cited.size <= @max_cited
    and @leaves_no_choice(step)
}

// That's so among the mornings that could have happened, and among the journeys that a hint lists.
pub spec fn Solver.leaves_no_choice(self, step: Step) -> Bool {
  Step { clerk, field, cited } = step
  (every a: List<Journey> {
    every b: List<Journey> {
      if @leaves_open(cited, a) and @leaves_open(cited, b) { field.is_same(a[clerk], b[clerk]) }
    }
  })
    and if @narrowed(clerk, cited) returns rides {
      every ride in rides { field.is_same(ride, rides[0]) }
    }
}

// Of the steps that could be taken now, the one that needs the fewest memories.
pub fn Solver.easiest_step(self) -> Step? {
  claim if result is some(step) { @can_take(step) }

  findings = List.filled_by(@cards.size, clerk => @find(clerk))
  findings.filter_map(finding => finding?.step).min_by(step => step.cited.size)
}

// The clerk's journeys that are left once these memories have been taken into account.
pub fn Solver.narrowed(self, clerk: Int, cited: [Int]) -> List<Journey> {
  require 0 <= clerk < @options.size
  claim every morning: List<Journey> {
    if @leaves_open(cited, morning) { result.has(morning[clerk]) }
  }

  claim every ride in result { @options[clerk].has(ride) }

  var candidates = @options[clerk]
  for position in cited {
    candidates = deduction.narrow(@shaft, @options, @memories[position], clerk, candidates)
  }

  candidates
}

fn Solver.write_down(edit self, finding: Finding) {
  (clerk, field) = (finding.step.clerk, finding.step.field)
  @cards[clerk].fill(field, finding.example)
  @options[clerk].retain(ride => field.is_same(ride, finding.example))
}

fn Solver.find(self, clerk: Int) -> Finding? {
  require 0 <= clerk < @options.size
  claim if result is some(finding) { @can_take(finding.step) }

  if @cards[clerk].is_complete() { return none }
  relevant = List
    .filled_by(@memories.size, at => at)
    .filter(at => @memories[at].concerns(clerk) and @has_foothold(@memories[at]))

  // Usually not even all of the memories together are enough, which saves trying each few.
  if @find_with(clerk, relevant) is none { return none }
  for count in 0..=@max_cited {
    for cited in combinations(relevant, count) {
      if @find_with(clerk, cited) is some(finding) { return finding }
    }
  }

  none
}

// A program could get something from a meeting of two clerks who might each be anywhere, by trying
// every pair of journeys. A person needs a car or a time to start from.
fn Solver.has_foothold(self, memory: Memory) -> Bool {
  if memory.topic() == :own_ride or memory.detail is :let_go(_, _, some(_)) { return true }
  for clerk, card in @cards {
    if memory.concerns(clerk) and (card.has(:car) or card.has(:time)) { return true }
  }

  false
}

fn Solver.find_with(self, clerk: Int, cited: [Int]) -> Finding? {
  candidates = @narrowed(clerk, cited)

  // When both follow, a person finds the car first, unless they're told the time outright.
  is_timed = cited.any(at => @memories[at].detail is :boarded_at(_))
  order: List<Field> = if is_timed {
    [:time, :car, :destination]
  } else {
    [:car, :time, :destination]
  }

  for field in order {
    if not @cards[clerk].has(field) and deduction.agreed(field, candidates) is some(example) {
      return Finding { step: Step { clerk, field, cited }, example }
    }
  }

  none
}

// Every way to choose `count` of the items, keeping their order.
fn combinations(items: [Int], count: Int) -> List<List<Int>> {
  claim every chosen in result { chosen.size == count }

  if count == 0 { return [[]] }

  var found = List<List<Int>>()
  for at, item in items {
    for rest in combinations(items[at + 1..], count - 1) { found.push([item] + rest) }
  }

  found
}
