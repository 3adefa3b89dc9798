import ./ledger { Field }
import ./model
import ./sample { small_memories, small_morning, small_office }

// Every morning that the entries leave open.
fn mornings(entries: [Entry]) -> List<List<Journey>> {
  var found: List<List<Journey>> = [[]]
  for clerk, entry in entries {
    rides = small_office.journeys(clerk).filter(ride => entry.allows(ride))
    found = found.flat_map(start => rides.map(ride => start + [ride]))
  }

  found
}

fn mark_in_the_model(films: [model.Film], clue: Memory) -> Verdict {
  if films.all(film => film.shows(clue)) { return :fits }
  if films.any(film => film.shows(clue)) { :open } else { :clashes }
}

type ClerkNumber = Int where 0 <= it < 4

test "a memory is marked as soon as the blanks can make no difference to it" (
  guesser: ClerkNumber,
  guess: u8,
  blanks: [(ClerkNumber, Field); 4],
) {
  var entries = small_morning.map(Entry.describing)
  rides = small_office.journeys(guesser)
  entries[guesser] = Entry.describing(rides[guess % rides.size])
  for (clerk, field) in blanks { entries[clerk].erase(field) }

  clues = small_memories + [Memory { teller: 2, detail: :rode_alone }]
  films = mornings(entries).map(morning => model.act_out(4, morning))
  expect marks(small_office, clues, entries) == clues.map(clue => mark_in_the_model(films, clue))
}

test "an impossible entry leaves open just the memories that are about its clerk" {
  var entries = small_morning.map(Entry.describing)
  entries[3].write(:car(0))
  entries[2].write(:destination(journey.Destination { floor: 4, is_missed: true }))
  expect marks(small_office, small_memories, entries)
    == [:fits, :fits, :fits, :open, :fits, :fits, :clashes, :open]
}

test "a memory of a stranger is never ticked" {
  clue = Memory { teller: 0, detail: :rode_with(9) }
  expect marks(small_office, [clue], small_morning.map(Entry.describing)) == [:clashes]
}
