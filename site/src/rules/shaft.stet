// The loop of cars, and where each one is at each tick.
//
// Places are numbered in the order that a car visits them. Place 0 is the pit, then come the floors
// on the rising side, the loft, and the floors on the falling side. There's a car in every place.
// A height counts up from the pit, so each floor's height is its number.

// The drawing has room for six floors, and with fewer than two there'd be nowhere to go.
pub type FloorCount = Int where 2 <= it <= 6

// Six floors make a loop of fourteen cars.
pub type Car = Int where 0 <= it < 14

// A tick is shown as a minute past nine.
pub type Tick = Int where 0 <= it < 60

pub data Shaft { floors: FloorCount }

pub const pit = 0

// The loft's place and its height are the same number.
pub fn Shaft.loft(self) -> Int { @floors + 1 }

pub fn Shaft.car_count(self) -> Int { 2 * @floors + 2 }

// Car 0 is rising past floor 1 at tick 0, and the others follow it in order.
pub fn Shaft.place(self, car: Int, tick: Int) -> Int {
  claim 0 <= result < @car_count()

  (1 + tick - car).floor_mod(@car_count())
}

pub fn Shaft.height(self, car: Int, tick: Int) -> Int {
  claim pit <= result <= @loft()

  place = @place(car, tick)
  if place <= @loft() { place } else { @car_count() - place }
}

// Whether the car's next move is upward.
pub fn Shaft.is_rising(self, car: Int, tick: Int) -> Bool { @place(car, tick) < @loft() }

// The car that's level with a floor, on the rising or the falling side.
pub fn Shaft.car_at(self, floor: Int, tick: Int, is_rising: Bool) -> Car {
  require 1 <= floor <= @floors
  claim 0 <= result < @car_count()
  claim @height(result, tick) == floor and @is_rising(result, tick) == is_rising

  place = if is_rising { floor } else { @car_count() - floor }
  (1 + tick - place).floor_mod(@car_count())
}

// The car that reaches each place one tick before this one does.
pub fn Shaft.car_ahead(self, car: Int) -> Car { (car - 1).floor_mod(@car_count()) }

pub proof fn cars_advance_one_place_per_tick(shaft: Shaft, car: Car, tick: u32) {
  spec (now, next) = (Int(tick), Int(tick) + 1)
  claim shaft.place(car, next) == (shaft.place(car, now) + 1) % shaft.car_count()
  claim shaft.place(car, next) == shaft.place(shaft.car_ahead(car), now)

  // No car ever stands still or skips a floor.
  spec climb = if shaft.is_rising(car, now) { 1 } else { -1 }
  claim shaft.height(car, next) == shaft.height(car, now) + climb
}

pub proof fn cars_never_collide(shaft: Shaft, car: Car, other: Car, tick: u32) {
  require car < other < shaft.car_count()
  claim shaft.place(car, tick) != shaft.place(other, tick)
}
