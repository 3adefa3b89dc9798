// What a card's notes show. They go by that card alone, so they can't give the answer away.
import ./card { Card }
import ./choice { Choice, Field }
import ./journey { Journey }
import ./office { Office }

pub type Standing = remaining | dimmed | struck

pub data Note { choice: Choice, standing: Standing }

// Each choice that the field offers, and how it stands.
pub fn for_field(office: Office, clerk: Int, card: Card, field: Field) -> List<Note> {
  require 0 <= clerk < office.clerk_count()
  claim if field.choices(office, clerk) returns offered {
    result.map(note => note.choice) == offered
  }

  claim every note in result { (note.standing == :struck) == card.struck.has(note.choice) }
  claim every note in result {
    (note.standing == :remaining) == any ride: Journey {
      office.permits(clerk, ride) and card.allows(ride) and note.choice.is_used_by(ride)
    }
  }

  rides = card.remaining_journeys(office, clerk)
  field.choices(office, clerk)
    .map(choice => Note { choice, standing: standing(card, rides, choice) })
}

fn standing(card: Card, rides: [Journey], choice: Choice) -> Standing {
  if card.struck.has(choice) { return :struck }
  if rides.any(ride => choice.is_used_by(ride)) { :remaining } else { :dimmed }
}
