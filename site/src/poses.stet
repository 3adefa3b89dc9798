// Where each clerk's figure is in the picture of the building, and how it looks.
import ./landings
import ./rules/faint { FaintRide, Rides }
import ./rules/journey { Journey }
import ./rules/office { Office }
import ./scene { Point, nearest_tick }
import ./seats { Seat }

// How much of a tick it takes to step in or out. Both end on the tick itself.
const stride = 0.4

// A settled clerk is alarmed once they've missed their floor. A faint rider is calm while they
// wait.
pub type Manner = calm | alarmed | riding_faintly(seat: Seat)

pub data Pose { at: Point, manner: Manner = :calm }

pub fn Pose.is_riding_faintly(self) -> Bool { @manner is :riding_faintly(_) }

pub fn of_clerk(office: Office, rides: Rides, clerk: Int, time: F64) -> List<Pose> {
  match (rides.settled[clerk], rides.faint[clerk]) {
    (some(ride), _) => [settled_pose(office, rides, clerk, ride, time)]
    (none, some(ride)) => [faint_pose(office, rides, clerk, ride, time)]
    (none, none) => waiting_poses(office, rides, clerk)
  }
}

fn settled_pose(office: Office, rides: Rides, clerk: Int, ride: Journey, time: F64) -> Pose {
  start = spot_beside(office, rides, clerk, ride.car, ride.boarded)
  end = spot_beside(office, rides, clerk, ride.car, ride.left)
  aboard = seat_point(office, ride.car, seats.of_settled(rides.settled, clerk), time)

  first_chance = ride.boarded + (ride.destination.floor - office.homes[clerk]).abs()
  is_alarmed = F64(first_chance) + stride < time < F64(ride.left) - stride
  Pose {
    at: step(step(start, aboard, ride.boarded, time), end, ride.left, time),
    manner: if is_alarmed { :alarmed } else { :calm },
  }
}

fn faint_pose(office: Office, rides: Rides, clerk: Int, ride: FaintRide, time: F64) -> Pose {
  door = spot_beside(office, rides, clerk, ride.car, ride.boarded)
  if not is_aboard(rides, clerk, time) { return Pose { at: door } }

  tick = nearest_tick(time)
  from = if rides.shown_in(clerk, tick - 1) is none {
    door
  } else {
    seat_point(office, ride.car, seats.at_tick(rides, clerk, tick - 1), time)
  }

  seat = seats.at_tick(rides, clerk, tick)
  Pose {
    at: step(from, seat_point(office, ride.car, seat, time), tick, time),
    manner: :riding_faintly(seat),
  }
}

// Drawing a clerk on just one side would give something away, so there may be two of them.
fn waiting_poses(office: Office, rides: Rides, clerk: Int) -> List<Pose> {
  landings.while_unsettled(office, clerk)
    .map(landing => Pose { at: landings.spot(office, rides.settled, clerk, landing) })
}

// A faint rider comes and goes as the clock changes. One who was crowded out has no landing to step
// in from, and so only reappears on the tick itself, when their place is empty.
pub fn is_aboard(rides: Rides, clerk: Int, time: F64) -> Bool {
  tick = nearest_tick(time)
  rides.shown_in(clerk, tick) is not none
    and (F64(tick) <= time or not rides.is_tagged(clerk, tick - 1))
}

// The clerk's spot on the landing that the car is at.
fn spot_beside(office: Office, rides: Rides, clerk: Int, car: Int, tick: Int) -> Point {
  landings.spot(office, rides.settled, clerk, landings.beside(office, car, tick))
}

fn seat_point(office: Office, car: Int, seat: Seat, time: F64) -> Point {
  middle = scene.car_point(office.shaft, car, time)
  Point { x: middle.x + seat.offset(), y: middle.y }
}

fn step(from: Point, to: Point, arrival: Int, time: F64) -> Point {
  remaining = ((F64(arrival) - time) / stride).clamp(0.0, 1.0)
  Point { x: to.x + (from.x - to.x) * remaining, y: to.y + (from.y - to.y) * remaining }
}
