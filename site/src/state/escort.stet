// Lets the player pick a clerk and walk them through a ride, which fills in their card.
import ../rules/journey { Journey }
import ../rules/shaft { Car }
import ./address
import ./desk
import ./dial
import ./edits

var last_picked: Int? = none

// A smaller case may be drawn before `let_go` has run.
pub live picked: Int? = if @last_picked is some(clerk) and clerk < desk.office.clerk_count() {
  clerk
} else {
  none
}

pub fn pick(clerk: Int) { @last_picked = clerk }

task let_go {
  restart on address.id

  @last_picked = none
}

// The cars that the clerk could step into now, with the rising one first.
pub fn cars_at_the_door(clerk: Int) -> List<Car> {
  (floor, journeys) = (desk.office.homes[clerk], desk.office.journeys(clerk))
  cars = [true, false].map(is_rising => desk.office.shaft.car_at(floor, dial.tick, is_rising))
  cars.filter(car => journeys.any(ride => ride.boarded == dial.tick and ride.car == car))
}

// The journey that the clerk would have made, if they stepped out now.
pub fn ride_ending_now(clerk: Int) -> Journey? {
  card = desk.cards[clerk]
  desk.office.journeys(clerk).first_where(
    ride => card.boarded == ride.boarded and card.car == ride.car and ride.left == dial.tick
  )
}

pub fn step_in(clerk: Int, car: Car) { edits.write(clerk, [:time(dial.tick), :car(car)]) }

pub fn step_out(clerk: Int) {
  if ride_ending_now(clerk) is some(ride) { edits.write(clerk, [:destination(ride.destination)]) }
}
