import random
import ./rules/card { Card }
import ./rules/choice { Field }
import ./rules/ledger
import ./rules/level { Level }
import ./rules/model
import ./rules/puzzle { Puzzle }
import ./tags

test "no two clerks are drawn on top of each other at any tick" (level: Level, number: u8) {
  puzzle = Puzzle(level, number)
  rides = Rides(puzzle.office, puzzle.answer.map(Card.describing))
  for tick in 0..=puzzle.office.last_tick() {
    points =
      List.filled_by(level.clerks, clerk => of_clerk(puzzle.office, rides, clerk, F64(tick))[0].at)
    for point in points {
      expect points.count(
        other => (other.y - point.y).abs() < 40.0 and (other.x - point.x).abs() < 13.0
      ) == 1
    }
  }
}

// Cards that crowd into one car, with a few strikes. About a third have a destination.
fn crowded_cards(office: Office, seed: u32) -> List<Card> {
  var rng = random.new(seed), cards = ledger.blank(office)
  favorite = rng.below(office.shaft.car_count())
  for clerk, edit card in cards {
    var rides = office.journeys(clerk)
    if rides.any(it => it.car == favorite) { rides.retain(it => it.car == favorite) }
    ride = rides[rng.below(rides.size)]
    for field in Field.all {
      if rng.below(12) < (if field == :destination { 4 } else { 11 }) { card.fill(field, ride) }
    }

    goals = Field.destination.choices(office, clerk)
    for _ in 0..rng.below(6) { card.toggle_strike(goals[rng.below(goals.size)]) }
  }

  cards
}

// The ticks of a faint ride, from acting out each remaining journey in the model elevator. It
// finds them for itself, and not by `Card.remaining_journeys`, which the picture goes by.
fn faint_ticks(office: Office, clerk: Int, card: Card) -> List<Int> {
  if card.boarded is none or card.car is none or card.destination is not none { return [] }
  office.journeys(clerk)
    .filter(ride => card.allows(ride))
    .flat_map(ride => model.act_out(office.shaft.floors, [ride]).trails[0].map(stop => stop.tick))
}

fn is_near(a: Point, b: Point, across: F64, down: F64) -> Bool {
  (a.x - b.x).abs() < across and (a.y - b.y).abs() < down
}

test "a faint rider is in their car if it has room, and otherwise waits and has a tag" (
  level: Level,
  number: u8,
  seed: u32,
) {
  office = Puzzle(level, number).office
  cards = crowded_cards(office, seed)
  (rides, clerks) = (Rides(office, cards), List.filled_by(level.clerks, clerk => clerk))
  spans = clerks.map(clerk => faint_ticks(office, clerk, cards[clerk]))
  for tick in 0..=office.last_tick() {
    time = F64(tick)
    figures = clerks.flat_map(clerk => of_clerk(office, rides, clerk, time)).map(pose => pose.at)
    tag_points = clerks.filter_map(clerk => tags.of_clerk(office, rides, clerk, time))
    for at in figures {
      expect figures.count(other => is_near(other, at, 13.0, 40.0)) == 1
      expect not tag_points.any(it => is_near(it, Point { x: at.x, y: at.y - 20.0 }, 20.0, 27.0))
    }

    for at in tag_points {
      expect tag_points.count(other => is_near(other, at, 22.0, 15.0)) == 1
    }

    for clerk in clerks {
      (drawn, has_tag) = (
        of_clerk(office, rides, clerk, time),
        tags.of_clerk(office, rides, clerk, time) is not none,
      )
      if spans[clerk].is_empty() {
        expect not has_tag and drawn.all(pose => not pose.is_riding_faintly())
        continue
      }

      car = scene.car_point(office.shaft, cards[clerk].car else panic("no car"), time)
      (is_aboard, company) =
        (is_near(drawn[0].at, car, 28.0, 0.1), figures.count(at => is_near(at, car, 28.0, 0.1)))
      expect drawn.size == 1 and company <= 2 and drawn[0].is_riding_faintly() == is_aboard
      expect has_tag == (spans[clerk].has(tick) and not is_aboard)
      if has_tag { expect company == 2 }
      if is_aboard {
        expect spans[clerk].has(tick)
      } else {
        expect drawn[0].at.y == scene.floor_y(office.homes[clerk]) and drawn[0].at.x.abs() >= 108.0
      }
    }
  }
}

test "as the loop turns, a faint rider is at their door or with their car, and moves nobody else" (
  level: Level,
  number: u8,
  seed: u32,
) {
  office = Puzzle(level, number).office
  cards = crowded_cards(office, seed)
  rides = Rides(office, cards)
  without = Rides(office, List.filled_by(cards.size, clerk => if rides.faint[clerk] is none {
    cards[clerk]
  } else {
    ledger.blank(office)[clerk]
  }))

  for eighth in 0..=8 * office.last_tick() {
    time = F64(eighth) / 8.0
    for clerk in 0..cards.size {
      (drawn, otherwise) =
        (of_clerk(office, rides, clerk, time), of_clerk(office, without, clerk, time))
      ride = rides.faint[clerk] else {
        expect not drawn.is_empty() and drawn == otherwise
        continue
      }

      expect drawn.size == 1 and drawn[0].manner != :alarmed
      if not drawn[0].is_riding_faintly() {
        expect otherwise.has(drawn[0])
      } else {
        expect tags.of_clerk(office, rides, clerk, time) is none
        expect time < F64(ride.boarded)
          or is_near(drawn[0].at, scene.car_point(office.shaft, ride.car, time), 13.0, 0.1)
      }
    }
  }
}
