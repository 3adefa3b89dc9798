// The clerks who have stepped into a car, but have no destination yet. Nothing here is given the
// answer, and nothing that settles, marks, objects or hints depends on it.
import ./capacity
import ./card { Card }
import ./journey { Journey }
import ./office { Office }
import ./settling
import ./shaft { Car, Tick }

// The clerk could be in the car at any tick from `boarded` up to and including `last`.
pub data FaintRide { boarded: Tick, car: Car, last: Tick }

pub fn ride_for(office: Office, clerk: Int, card: Card) -> FaintRide? {
  require 0 <= clerk < office.clerk_count()
  claim (result is not none)
    == (card.has(:time)
      and card.has(:car)
      and not card.has(:destination)
      and any ride: Journey { office.permits(clerk, ride) and card.allows(ride) })

  claim if result is some(found) {
    card.boarded == found.boarded
      and card.car == found.car
      and (any ride: Journey {
        office.permits(clerk, ride) and card.allows(ride) and ride.left == found.last
      })
      and every ride: Journey {
        if office.permits(clerk, ride) and card.allows(ride) { ride.left <= found.last }
      }
  }

  if card.has(:destination) { return none }
  (boarded, car) = (try card.boarded, try card.car)
  longest = try card.remaining_journeys(office, clerk).max_by(ride => ride.left)
  FaintRide { boarded, car, last: longest.left }
}

// What the cards say of each clerk's ride. Nobody has both kinds.
pub type Rides { pub readonly settled: List<Journey?>, pub readonly faint: List<FaintRide?> }
  claim @faint.size == @settled.size
  claim capacity.is_within_capacity(@settled)
  claim every clerk in 0..@settled.size { @settled[clerk] is none or @faint[clerk] is none }

pub fn Rides.new(office: Office, cards: [Card]) -> Rides {
  require cards.size == office.clerk_count()
  claim if settling.settled_journeys(office, cards) returns settled { result.settled == settled }
  claim every clerk in 0..cards.size {
    if ride_for(office, clerk, cards[clerk]) returns ride { result.faint[clerk] == ride }
  }

  Rides {
    settled: settling.settled_journeys(office, cards),
    faint: List.filled_by(cards.size, clerk => ride_for(office, clerk, cards[clerk])),
  }
}

// The car that the clerk's card puts them in at this tick, whether or not it has room.
pub fn Rides.car_of(self, clerk: Int, tick: Int) -> Car? {
  require 0 <= clerk < @settled.size
  claim every car: Car {
    (result == car)
      == ((@settled[clerk] is some(ride) and ride.car == car and ride.boarded <= tick < ride.left)
        or (@faint[clerk] is some(it) and it.car == car and it.boarded <= tick <= it.last))
  }

  if @settled[clerk] is some(ride) and ride.is_riding(tick) { return ride.car }
  if @faint[clerk] is some(ride) and ride.boarded <= tick <= ride.last { return ride.car }
  none
}

// Whether the other clerk is in the same car as this faint rider, and has the better right to it.
// Settled clerks come first, then whoever stepped in first, and then the earlier card.
pub fn Rides.gives_way(self, clerk: Int, other: Int, tick: Int) -> Bool {
  require 0 <= clerk < @settled.size and 0 <= other < @settled.size

  (some(mine), some(car)) = (@faint[clerk], @car_of(clerk, tick)) else return false
  if @car_of(other, tick) != car { return false }
  theirs = @faint[other] else return true
  (theirs.boarded, other) < (mine.boarded, clerk)
}

// Whether the clerk's car has no room for them, so that they wait and a tag goes in their place.
pub fn Rides.is_tagged(self, clerk: Int, tick: Int) -> Bool {
  require 0 <= clerk < @settled.size
  claim result == any b in 0..@settled.size {
    any c in 0..b { @gives_way(clerk, b, tick) and @gives_way(clerk, c, tick) }
  }

  for b in 0..@settled.size {
    for c in 0..b {
      if @gives_way(clerk, b, tick) and @gives_way(clerk, c, tick) { return true }
    }
  }

  false
}

// The car that the clerk's figure is in.
pub fn Rides.shown_in(self, clerk: Int, tick: Int) -> Car? {
  require 0 <= clerk < @settled.size
  claim result is none or result == @car_of(clerk, tick)

  // A faint rider never costs a settled clerk their place.
  claim if @settled[clerk] is not none { result == @car_of(clerk, tick) }

  if @is_tagged(clerk, tick) { none } else { @car_of(clerk, tick) }
}

pub proof fn no_car_shows_three(rides: Rides, a: Int, b: Int, c: Int, car: Car, tick: Int) {
  require 0 <= c < b < a < rides.settled.size
  claim not (rides.shown_in(a, tick) == car
    and rides.shown_in(b, tick) == car
    and rides.shown_in(c, tick) == car)

  // Whichever of them is last in line gives way to the other two.
  prove if rides.gives_way(a, b, tick) and rides.gives_way(a, c, tick) { rides.is_tagged(a, tick) }
  prove if rides.gives_way(b, a, tick) and rides.gives_way(b, c, tick) { rides.is_tagged(b, tick) }
  prove if rides.gives_way(c, a, tick) and rides.gives_way(c, b, tick) { rides.is_tagged(c, tick) }

  // That leaves three who are all settled, which can't be.
  prove not (capacity.is_aboard(rides.settled[a], car, tick)
    and capacity.is_aboard(rides.settled[b], car, tick)
    and capacity.is_aboard(rides.settled[c], car, tick))
}

spec fn Rides.shows_two(self, car: Car, tick: Int) -> Bool {
  any b in 0..@settled.size {
    any c in 0..b { @shown_in(b, tick) == car and @shown_in(c, tick) == car }
  }
}

// Nobody is left waiting while there's an empty place in their car.
pub proof fn only_a_full_car_leaves_anyone_behind(rides: Rides, clerk: Int, car: Car, tick: Int) {
  require 0 <= clerk < rides.settled.size
  require rides.car_of(clerk, tick) == car and rides.shown_in(clerk, tick) != car
  claim rides.shows_two(car, tick)
  decreases (rides.faint[clerk]?.boarded else 0, clerk)

  // Either the two who are ahead in line are shown, or the same goes for one of them.
  prove every other in 0..rides.settled.size {
    if rides.gives_way(clerk, other, tick) {
      rides.shown_in(other, tick) == car or rides.shows_two(car, tick)
    }
  } by {
    if rides.gives_way(clerk, other, tick) and rides.is_tagged(other, tick) {
      only_a_full_car_leaves_anyone_behind(rides, other, car, tick)
    }
  }
}
