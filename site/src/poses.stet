// Where each clerk stands in the picture of the building.
import ./rules/journey { Journey }
import ./rules/office { Office }
import ./scene { Point }

// How much of a tick it takes to step in or out. Both end on the tick itself.
const stride = 0.4

// The clerks on a landing queue up from the shaft's door, over this much of the floor.
const door_x = 108.0
const queue_length = 110.0

pub data Pose { at: Point, is_alarmed: Bool = false }

// The part of a floor that's beside the rising cars, or the falling ones.
data Landing { floor: Int, is_rising: Bool }

// Drawing an unsettled clerk on just one side would look like a clue, so there may be two spots.
pub fn waiting_spots(office: Office, settled: [Journey?], clerk: Int) -> List<Point> {
  first_landings(office, clerk, settled[clerk])
    .map(landing => spot(office, settled, clerk, landing))
}

pub fn pose(office: Office, settled: [Journey?], clerk: Int, time: F64) -> Pose {
  start = waiting_spots(office, settled, clerk)[0]
  ride = settled[clerk] else return Pose { at: start }
  end = spot(office, settled, clerk, last_landing(office, ride))
  car = scene.car_point(office.shaft, ride.car, time)
  seat = Point {
    x: car.x + if stands_on_the_left(settled, clerk) { -12.5 } else { 12.5 },
    y: car.y,
  }

  first_chance = ride.boarded + (ride.destination.floor - office.homes[clerk]).abs()
  Pose {
    at: step(step(start, seat, ride.boarded, time), end, ride.left, time),
    is_alarmed: F64(first_chance) + stride < time < F64(ride.left) - stride,
  }
}

fn step(from: Point, to: Point, arrival: Int, time: F64) -> Point {
  remaining = ((F64(arrival) - time) / stride).clamp(0.0, 1.0)
  Point { x: to.x + (from.x - to.x) * remaining, y: to.y + (from.y - to.y) * remaining }
}

// A clerk takes the left of the car, unless someone who got in first is standing there.
pub fn stands_on_the_left(settled: [Journey?], clerk: Int) -> Bool {
  mine = settled[clerk] else return true
  for other, ride in settled {
    theirs = ride else continue
    if mine.shares_car_with(theirs) and (theirs.boarded, Int(other)) < (mine.boarded, clerk) {
      return not stands_on_the_left(settled, other)
    }
  }

  true
}

// Until a clerk's journey is settled, they could be waiting on either side that leads anywhere.
fn first_landings(office: Office, clerk: Int, settled: Journey?) -> List<Landing> {
  floor = office.homes[clerk]
  (up, down) = (Landing { floor, is_rising: true }, Landing { floor, is_rising: false })
  if settled is some(ride) {
    return [if ride.starts_upward(office.shaft) { up } else { down }]
  }

  if floor == 1 { return [up] }
  if floor == office.shaft.floors { return [down] }
  [up, down]
}

fn last_landing(office: Office, ride: Journey) -> Landing {
  Landing { floor: ride.destination.floor, is_rising: office.shaft.is_rising(ride.car, ride.left) }
}

// Everyone who uses a landing has a spot on it for the whole morning, so nobody has to shuffle up.
fn spot(office: Office, settled: [Journey?], clerk: Int, landing: Landing) -> Point {
  var users = List<Int>()
  for other, ride in settled {
    ends_here = ride is some(it) and last_landing(office, it) == landing
    if ends_here or first_landings(office, other, ride).has(landing) { users.push(other) }
  }

  gap = min(25.0, queue_length / F64(users.size))
  distance = door_x + gap * F64(users.count(other => other < clerk))
  Point { x: scene.side(landing.is_rising) * distance, y: scene.floor_y(landing.floor) }
}
