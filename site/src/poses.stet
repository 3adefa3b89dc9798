// Where each clerk stands in the picture of the building.
import ./rules/faint { FaintRide, Rides }
import ./rules/journey { Journey }
import ./rules/office { Office }
import ./rules/shaft { Car }
import ./scene { Point }

// How much of a tick it takes to step in or out. Both end on the tick itself.
const stride = 0.4

// The clerks on a landing queue up from the shaft's door, over this much of the floor.
const door_x = 108.0
const queue_length = 110.0

// The half of a car that a clerk stands in, and how far that is from its middle.
pub table Seat | offset: F64 {
  left         | -12.5
  right        | 12.5
}

// Only a faint rider's pose has a `faint_seat`, and only while they're aboard.
pub data Pose { at: Point, is_alarmed: Bool = false, faint_seat: Seat? = none }

// The part of a floor that's beside the rising cars, or the falling ones.
data Landing { floor: Int, is_rising: Bool }

pub fn of_clerk(office: Office, rides: Rides, clerk: Int, time: F64) -> List<Pose> {
  if rides.faint[clerk] is some(ride) { return [faint_pose(office, rides, clerk, ride, time)] }

  // Drawing any other unsettled clerk on just one side would look like a clue, so there may be two.
  spots = first_landings(office, clerk, rides.settled[clerk])
    .map(landing => spot(office, rides.settled, clerk, landing))
  ride = rides.settled[clerk] else return spots.map(at => Pose { at })
  end = spot(office, rides.settled, clerk, last_landing(office, ride))
  seat = seat_point(office, ride.car, settled_seat(rides.settled, clerk), time)

  first_chance = ride.boarded + (ride.destination.floor - office.homes[clerk]).abs()
  [
    Pose {
      at: step(step(spots[0], seat, ride.boarded, time), end, ride.left, time),
      is_alarmed: F64(first_chance) + stride < time < F64(ride.left) - stride,
    },
  ]
}

fn faint_pose(office: Office, rides: Rides, clerk: Int, ride: FaintRide, time: F64) -> Pose {
  is_rising = office.shaft.is_rising(ride.car, ride.boarded)
  door = spot(office, rides.settled, clerk, Landing { floor: office.homes[clerk], is_rising })
  if not is_riding_faintly(rides, clerk, time) { return Pose { at: door } }

  tick = nearest_tick(time)
  seat = seat_at(rides, clerk, tick)
  from = if rides.shown_in(clerk, tick - 1) is none {
    door
  } else {
    seat_point(office, ride.car, seat_at(rides, clerk, tick - 1), time)
  }

  Pose { at: step(from, seat_point(office, ride.car, seat, time), tick, time), faint_seat: seat }
}

// A faint rider comes and goes as the clock changes. One who was crowded out has no landing to step
// in from, and so only reappears on the tick itself, when their place is empty.
fn is_riding_faintly(rides: Rides, clerk: Int, time: F64) -> Bool {
  tick = nearest_tick(time)
  rides.shown_in(clerk, tick) is not none
    and (F64(tick) <= time or not rides.is_tagged(clerk, tick - 1))
}

fn nearest_tick(time: F64) -> Int { time.round().to_int_clamped(0, 59) }

// A faint rider takes the seat that's left for them. With the choice, they stay where they were.
fn seat_at(rides: Rides, clerk: Int, tick: Int) -> Seat {
  if rides.faint[clerk] is none { return settled_seat(rides.settled, clerk) }
  for other in 0..rides.settled.size {
    if rides.gives_way(clerk, other, tick) {
      return if seat_at(rides, other, tick) == :left { :right } else { :left }
    }
  }

  if rides.shown_in(clerk, tick - 1) is none { :left } else { seat_at(rides, clerk, tick - 1) }
}

fn settled_seat(settled: [Journey?], clerk: Int) -> Seat {
  if stands_on_the_left(settled, clerk) { :left } else { :right }
}

fn seat_point(office: Office, car: Int, seat: Seat, time: F64) -> Point {
  middle = scene.car_point(office.shaft, car, time)
  Point { x: middle.x + seat.offset, y: middle.y }
}

// Where the clerk's tag is, while it stands in for their figure.
pub fn tag(office: Office, rides: Rides, clerk: Int, time: F64) -> Point? {
  car = try tagged_car(rides, clerk, time)
  rank = List.filled_by(clerk, other => tagged_car(rides, other, time)).count(it => it == car)
  at = scene.car_point(office.shaft, car, time)
  if rank < 2 {
    return Point { x: at.x - 19.0 + 38.0 * F64(rank), y: at.y - 48.0 }
  }

  // Only two fit on the roof. The car is full, so the rest hang beside it, inside the loop.
  inward = if at.x < 0.0 { 1.0 } else { -1.0 }
  Point { x: at.x + 44.0 * inward, y: at.y - 48.0 + 15.0 * F64(rank - 2) }
}

fn tagged_car(rides: Rides, clerk: Int, time: F64) -> Car? {
  if is_riding_faintly(rides, clerk, time) { return none }
  rides.car_of(clerk, nearest_tick(time))
}

fn step(from: Point, to: Point, arrival: Int, time: F64) -> Point {
  remaining = ((F64(arrival) - time) / stride).clamp(0.0, 1.0)
  Point { x: to.x + (from.x - to.x) * remaining, y: to.y + (from.y - to.y) * remaining }
}

// A clerk takes the left of the car, unless someone who got in first is standing there.
pub fn stands_on_the_left(settled: [Journey?], clerk: Int) -> Bool {
  mine = settled[clerk] else return true
  for other, ride in settled {
    theirs = ride else continue
    if mine.shares_car_with(theirs) and (theirs.boarded, Int(other)) < (mine.boarded, clerk) {
      return not stands_on_the_left(settled, other)
    }
  }

  true
}

// Until a clerk's journey is settled, they could be waiting on either side that leads anywhere.
fn first_landings(office: Office, clerk: Int, settled: Journey?) -> List<Landing> {
  floor = office.homes[clerk]
  (up, down) = (Landing { floor, is_rising: true }, Landing { floor, is_rising: false })
  if settled is some(ride) {
    return [if ride.starts_upward(office.shaft) { up } else { down }]
  }

  if floor == 1 { return [up] }
  if floor == office.shaft.floors { return [down] }
  [up, down]
}

fn last_landing(office: Office, ride: Journey) -> Landing {
  Landing { floor: ride.destination.floor, is_rising: office.shaft.is_rising(ride.car, ride.left) }
}

// Everyone who uses a landing has a spot on it for the whole morning, so nobody has to shuffle up.
// A faint rider keeps theirs on both sides, so that stepping in moves nobody else.
fn spot(office: Office, settled: [Journey?], clerk: Int, landing: Landing) -> Point {
  var users = List<Int>()
  for other, ride in settled {
    ends_here = ride is some(it) and last_landing(office, it) == landing
    if ends_here or first_landings(office, other, ride).has(landing) { users.push(other) }
  }

  gap = min(25.0, queue_length / F64(users.size))
  distance = door_x + gap * F64(users.count(other => other < clerk))
  Point { x: scene.side(landing.is_rising) * distance, y: scene.floor_y(landing.floor) }
}
