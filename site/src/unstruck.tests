// A player who strikes nothing gets the marks, objections and hints that the page gave before it
// had notes. If this fails, mend the code and not the fingerprints.
import codec
import random { Rng }
import sha256
import ./advice
import ./rules/card { Card }
import ./rules/choice { Field }
import ./rules/hint
import ./rules/ledger
import ./rules/level { Level }
import ./rules/marking
import ./rules/objection
import ./rules/puzzle { Puzzle }
import ./wording

// Each field is blank, right, or one time in `odds`, taken from any of the clerk's journeys.
fn scribbles(puzzle: Puzzle, odds: Int, edit rng: Rng) -> List<Card> {
  var cards = ledger.blank(puzzle.office)
  for clerk, truth in puzzle.answer {
    rides = puzzle.office.journeys(clerk)
    for field in Field.all {
      ride = if rng.below(odds) == 0 { rides[rng.below(rides.size)] } else { truth }
      if rng.below(3) > 0 { cards[clerk].fill(field, ride) }
    }
  }

  cards
}

fn responses(puzzle: Puzzle, cards: [Card]) -> List<Text> {
  office = puzzle.office
  var lines: List<Text> = marking.marks(office, puzzle.memories, cards).map(it => "{it.name}")
  for clerk in 0..cards.size {
    if objection.to_card(office, cards, clerk) is some(objected) {
      lines.push("{clerk}: {wording.objection(office, clerk, objected)}")
    }
  }

  found = hint.next(puzzle, cards)
  if found is some(:mistake(clerk, field)) { lines.push("{clerk}'s {field.name} is wrong") }
  if found is some(:lead(step, trail)) {
    lines.push("{step.clerk}'s {step.field.name} follows")
    for at, position in step.cited {
      lines.push("{position}: {advice.remaining(step.field, trail[at])}")
    }
  }

  lines
}

fn fingerprint(difficulty: Level) -> Text {
  var hash = sha256.Sha256(), rng = random.new(1)
  for number in 1..=50 {
    puzzle = Puzzle(difficulty, number)
    for odds in [1, 2, 4, 8, 16, 1000, 1000, 1000] {
      hash.add(responses(puzzle, scribbles(puzzle, odds, edit rng)).join("\n") + "\n\n")
    }
  }

  codec.hex(hash.digest()[..8])
}

test "with nothing struck, the marks, objections and hints are as they were published" {
  set_time_limit(120s)
  expect Level.all.map(fingerprint).join(" ")
    == "1dc94010be2b4de1 6a1a6a59aed07d4d 7eb6f717ed20cc8f"
}
