// Chooses the memories for a case: enough that every field can be deduced, and few to spare.
import random { Rng }
import ./journey { Journey }
import ./ledger
import ./memory { Detail, Memory }
import ./office { Office }
import ./solver { Solver }
import ./witnesses

pub fn choose(office: Office, morning: [Journey], max_cited: Int, edit rng: Rng) -> List<Memory> {
  var chosen = List<Memory>()
  for tellings in witnesses.encounters(office.shaft, morning) {
    chosen.push(tellings[rng.below(tellings.size)])
  }

  rng.shuffle(edit chosen)
  for clerk in 0..morning.size {
    chosen.push(pick(witnesses.own_memories(office.shaft, morning, clerk), edit rng))
  }

  add_until_solvable(office, morning, max_cited, edit chosen, edit rng)
  remove_spares(office, max_cited, edit chosen)
  chosen.sorted_by(memory => (memory.teller, Int(memory.topic())))
}

// Whenever the solver is stuck, a clerk whom it's stuck on remembers something of their own ride.
// Those memories give the time and the car outright, so they can't run out.
fn add_until_solvable(
  office: Office,
  morning: [Journey],
  max_cited: Int,
  edit chosen: List<Memory>,
  edit rng: Rng,
) {
  var cards = ledger.blank(office)
  loop {
    var attempt = Solver(office, chosen, cards, max_cited)
    _ = attempt.run()
    if attempt.is_done() { return }

    cards = attempt.cards
    var untold = List<Memory>()
    for clerk, card in cards {
      if not card.is_complete() {
        untold.append(witnesses.own_memories(office.shaft, morning, clerk))
      }
    }

    chosen.push(pick(untold.filter(memory => not chosen.has(memory)), edit rng))
  }
}

fn pick(memories: [Memory], edit rng: Rng) -> Memory {
  at = rng.weighted(memories.map(memory => appeal(memory.detail)))
    else panic("nothing is left to tell")
  memories[at]
}

// A memory that settles a destination by itself would crowd out the subtler ones if it came as
// often.
table appeal(detail: Detail) -> F64 {
  :left_at(_) or :rode_for(_)    => 1.0
  :boarded_at(_) or :took_car(_) => 3.0
  else                           => 5.0
}

// The clerks' own memories were added last and are tried first, so a case leans on their meetings.
// Each clerk keeps something to say, and so that every case has some of each, so does each topic.
fn remove_spares(office: Office, max_cited: Int, edit chosen: List<Memory>) {
  for at in reverse 0..chosen.size {
    spare = chosen.remove(at)
    can_go = chosen.any(memory => memory.topic() == spare.topic())
      and chosen.any(memory => memory.teller == spare.teller)
      and is_solvable(office, chosen, max_cited)
    if not can_go { chosen.insert(at, spare) }
  }
}

fn is_solvable(office: Office, memories: [Memory], max_cited: Int) -> Bool {
  var attempt = Solver(office, memories, ledger.blank(office), max_cited)
  _ = attempt.run()
  attempt.is_done()
}
