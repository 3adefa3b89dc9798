// Shared addresses and saved entries name a case only by its level and number, so each of the 1,500
// has to stay as it was published. If a test here fails, mend the code and not the expected value.
import codec
import sha256
import test_tabs { css, open_tab }
import ./cast
import ./player
import ./rules/level { Level }
import ./rules/memory { Detail }
import ./rules/puzzle { Puzzle }
import ./wording

// All that makes a case what it is. It has words of its own, so that the types can be renamed and
// the clerks' English can be polished.
fn transcript(puzzle: Puzzle) -> List<Text> {
  (floors, last_boarding) = (puzzle.office.shaft.floors, puzzle.office.last_boarding)
  var lines: List<Text> = ["{floors} floors, in by {last_boarding}, {puzzle.max_cited} at a time"]
  for clerk, ride in puzzle.answer {
    missed = if ride.destination.is_missed { " missed" } else { "" }
    lines.push(
      "{clerk}: floor {puzzle.office.homes[clerk]} at {ride.boarded}, car {ride.car}, "
        + "floor {ride.destination.floor}{missed} at {ride.left}"
    )
  }

  lines + puzzle.memories.map(memory => "{memory.teller} says {shorthand(memory.detail)}")
}

fn shorthand(detail: Detail) -> Text {
  match detail {
    :boarded_at(tick) => "in at {tick}"
    :left_at(tick) => "out at {tick}"
    :took_car(car) => "car {car}"
    :set_off(true) => "up"
    :set_off(false) => "down"
    :bound_for(floor) => "to floor {floor}"
    :rode_for(ticks) => "for {ticks}"
    :kept_awake => "awake"
    :went_round(true) => "over the top"
    :went_round(false) => "through the pit"
    :rode_alone => "alone"
    :rode_with(other) => "with {other}"
    :rode_together(other, ticks) => "with {other} for {ticks}"
    :replaced(other) => "in as {other} left"
    :left_with(other) => "out with {other}"
    :outstayed(other, floor) => "out after {other} left at floor {floor}"
    :passed(other, floor) => "passed {other} at floor {floor}"
    :let_go(first, second, none) => "behind {first} and {second}"
    :let_go(first, second, some(car)) => "behind {first} and {second} in car {car}"
  }
}

// Stands for a hundred cases, beginning with `first`.
fn fingerprint(difficulty: Level, first: Int) -> Text {
  var hash = sha256.Sha256()
  for number in first..first + 100 {
    hash.add(transcript(Puzzle(difficulty, number)).join("\n") + "\n\n")
  }

  codec.hex(hash.digest()[..8])
}

test "the first case is as it was published" {
  expect transcript(Puzzle(:junior, 1)) == [
    "4 floors, in by 5, 2 at a time",
    "0: floor 4 at 1, car 6, floor 1 at 4",
    "1: floor 3 at 5, car 3, floor 4 at 6",
    "2: floor 1 at 2, car 2, floor 4 at 5",
    "3: floor 2 at 3, car 2, floor 4 missed at 7",
    "0 says out at 4",
    "0 says passed 2 at floor 2",
    "1 says out at 6",
    "1 says behind 2 and 3 in car 2",
    "2 says with 3 for 2",
    "3 says for 4",
  ]
}

table published(difficulty: Level) -> Str {
  :junior => "1d96d61c975d3e67 43a89c045a2c468c a72e702a01951c40 3d64fad9f03a5540 7ce5efd6555cfb2e"
  :senior => "b7bde4a43628c717 8c4ae2bc5b2076ac 57c81ec1d3fe01c5 119ff74a01f5c950 2306f72f5a038409"
  :chief  => "66a40e4c583f4dce 408a9bd4e935ff22 4124f36cc2b0d25b c7848b09193eba7e 85da735d79d90016"
}

test "all 1,500 cases are as they were published" {
  set_time_limit(10m)
  difficulty = each(Level.junior, Level.senior, Level.chief)
  fingerprints = [1, 101, 201, 301, 401].map(first => fingerprint(difficulty, first))
  expect fingerprints.join(" ") == published(difficulty)
}

// The page runs as JavaScript, and the tests above as native code.
test "an address opens the published case in the browser" with test_tabs {
  set_time_limit(120s)
  (name, difficulty) = each(("junior", Level.junior), ("senior", :senior), ("chief", :chief))
  number = each(1, 256, 500)
  puzzle = Puzzle(difficulty, number)
  tab = open_tab("/?case={name}-{number}")
  expect tab.texts(css(".route")) == puzzle.office.homes.map(floor => "Steps in at floor {floor}")
  for clerk in 0..difficulty.clerks {
    expect tab.texts(css("#card-{cast.member(clerk).name} .memory"))
      == puzzle.memories.filter(memory => memory.teller == clerk).map(wording.testimony)
  }
}

test "entries that were saved by the published page still close their case" with test_tabs {
  saved = """
    \{"last_case":"junior-1","ledgers":\{"junior-1":[
      \{"boarded":1,"car":6,"destination":\{"floor":1,"is_missed":false}},
      \{"boarded":5,"car":3,"destination":\{"floor":4,"is_missed":false}},
      \{"boarded":2,"car":2,"destination":\{"floor":4,"is_missed":false}},
      \{"boarded":3,"car":2,"destination":\{"floor":4,"is_missed":true}}]}}
    """
  tab = open_tab("/?case=chief-9")
  player.store(tab, saved)
  tab.visit("/")
  expect tab.address() == "/?case=junior-1" and tab.is_visible("Case closed")
  for clerk in 0..4 { tab.click("{cast.name(clerk)}'s notes") }
  expect (tab.count(css(".choice.remaining")), tab.count(css(".choice.struck"))) == (12, 0)
}
