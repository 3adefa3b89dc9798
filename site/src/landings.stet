// Where clerks stand while they aren't in a car.
import ./rules/journey { Journey }
import ./rules/office { Office }
import ./scene { Point }

// The clerks on a landing queue up from the shaft's door, over this much of the floor.
const door_x = 108.0
const queue_length = 110.0

// The part of a floor that's beside the rising cars, or the falling ones.
pub data Landing { floor: Int, is_rising: Bool }

// The landing that's beside a car, as it passes a floor.
pub fn beside(office: Office, car: Int, tick: Int) -> Landing {
  Landing { floor: office.shaft.height(car, tick), is_rising: office.shaft.is_rising(car, tick) }
}

// Until a clerk's journey is settled, they could be waiting on either side that leads anywhere.
pub fn while_unsettled(office: Office, clerk: Int) -> List<Landing> {
  floor = office.homes[clerk]
  (up, down) = (Landing { floor, is_rising: true }, Landing { floor, is_rising: false })
  if floor == 1 { return [up] }
  if floor == office.shaft.floors { return [down] }
  [up, down]
}

fn used_by(office: Office, clerk: Int, settled: Journey?) -> List<Landing> {
  ride = settled else return while_unsettled(office, clerk)
  [beside(office, ride.car, ride.boarded), beside(office, ride.car, ride.left)]
}

// Everyone who uses a landing has a spot on it for the whole morning, so nobody has to shuffle up.
// A faint rider keeps theirs on both sides, so that stepping in moves nobody else.
pub fn spot(office: Office, settled: [Journey?], clerk: Int, landing: Landing) -> Point {
  var users = List<Int>()
  for other, ride in settled {
    if used_by(office, other, ride).has(landing) { users.push(other) }
  }

  gap = min(25.0, queue_length / F64(users.size))
  distance = door_x + gap * F64(users.count(other => other < clerk))
  Point { x: scene.side(landing.is_rising) * distance, y: scene.floor_y(landing.floor) }
}
