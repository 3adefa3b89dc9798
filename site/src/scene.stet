// Where things are in the picture of the building. The origin is in the middle of the shaft, at
// the level of the pit's floor, and y grows downward. A time may fall between two ticks.
import ./rules/shaft { Shaft }

pub data Point { x: F64, y: F64 }

pub const storey = 60.0

// The wheels' radius is one storey, so a quarter turn takes a car from the top floor to the loft.
pub const wheel_radius = storey

const quarter_turn = 1.5707963267948966

pub fn floor_y(height: Int) -> F64 { -storey * F64(height) }

pub fn nearest_tick(time: F64) -> Int { time.round().to_int_clamped(0, 59) }

// The middle of a car's floor.
pub fn car_point(shaft: Shaft, car: Int, time: F64) -> Point {
  tick = time.floor().to_int_clamped(0, 59)
  progress = time - F64(tick)
  is_rising = shaft.is_rising(car, tick)
  height = F64(shaft.height(car, tick)) + if is_rising { progress } else { -progress }

  // Past the last floor at either end, the car swings round a wheel.
  on_rails = height.clamp(1.0, F64(shaft.floors))
  angle = (height - on_rails) * quarter_turn
  Point {
    x: side(is_rising) * wheel_radius * angle.cos(),
    y: -storey * on_rails - wheel_radius * angle.sin(),
  }
}

// The cars rise on the left.
pub fn side(is_rising: Bool) -> F64 {
  if is_rising { -1.0 } else { 1.0 }
}
