// Which half of a car each rider stands in.
import ./rules/faint { Rides }
import ./rules/journey { Journey }

pub table Seat | side: F64 {
  left         | -1.0
  right        | 1.0
}

// How far the seat is to the right of the car's middle.
pub fn Seat.offset(self) -> F64 { 12.5 * @side }

fn Seat.other(self) -> Seat {
  if self == :left { :right } else { :left }
}

// A settled clerk takes the left of the car, unless someone who got in first is standing there.
pub fn of_settled(settled: [Journey?], clerk: Int) -> Seat {
  mine = settled[clerk] else return :left
  for other, ride in settled {
    theirs = ride else continue
    if mine.shares_car_with(theirs) and (theirs.boarded, Int(other)) < (mine.boarded, clerk) {
      return of_settled(settled, other).other()
    }
  }

  :left
}

// A faint rider takes the seat that's left for them. With the choice, they stay where they were.
pub fn at_tick(rides: Rides, clerk: Int, tick: Int) -> Seat {
  if rides.faint[clerk] is none { return of_settled(rides.settled, clerk) }
  for other in 0..rides.settled.size {
    if rides.gives_way(clerk, other, tick) { return at_tick(rides, other, tick).other() }
  }

  if rides.shown_in(clerk, tick - 1) is none { :left } else { at_tick(rides, clerk, tick - 1) }
}
