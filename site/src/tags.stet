// Where the tags are, such as "R?", that travel with a car which has no room for a faint rider.
import ./poses
import ./rules/faint { Rides }
import ./rules/office { Office }
import ./rules/shaft { Car }
import ./scene { Point }

pub const height = 15.0

// Two tags fit on the car's roof, one on each side of its letter.
const room_on_roof = 2
const roof_above_floor = 48.0
const gap_on_roof = 38.0

// The car is full, so any more hang in a column this far from its middle, inside the loop.
const column_offset = 44.0

// The middle of the clerk's tag, while it stands in for their figure.
pub fn of_clerk(office: Office, rides: Rides, clerk: Int, time: F64) -> Point? {
  car = try tagged_car(rides, clerk, time)
  tags_before =
    List.filled_by(clerk, other => tagged_car(rides, other, time)).count(it => it == car)
  at = scene.car_point(office.shaft, car, time)
  roof = at.y - roof_above_floor
  if tags_before < room_on_roof {
    return Point { x: at.x - gap_on_roof / 2.0 + gap_on_roof * F64(tags_before), y: roof }
  }

  inward = if at.x < 0.0 { 1.0 } else { -1.0 }
  Point { x: at.x + column_offset * inward, y: roof + height * F64(tags_before - room_on_roof) }
}

fn tagged_car(rides: Rides, clerk: Int, time: F64) -> Car? {
  if poses.is_aboard(rides, clerk, time) { return none }
  rides.car_of(clerk, scene.nearest_tick(time))
}
