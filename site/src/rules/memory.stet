// What clerks remember, and when a memory is true.
import ./journey { Journey }
import ./shaft { Shaft }

// `other`, `first` and `second` are clerks.
pub type Detail =
  | boarded_at(tick: Int)
  | left_at(tick: Int)
  | took_car(car: Int)
  | set_off(is_upward: Bool)
  | bound_for(floor: Int)
  | rode_for(ticks: Int)
  | kept_awake
  | went_round(is_over_the_top: Bool)
  | rode_alone
  | rode_with(other: Int)
  | rode_together(other: Int, ticks: Int)
  | replaced(other: Int)
  | left_with(other: Int)
  | outstayed(other: Int, floor: Int)
  | passed(other: Int, floor: Int)
  | let_go(first: Int, second: Int, car: Int?)

pub data Memory { teller: Int, detail: Detail }

pub type Topic = own_ride | company | passing | full_car

pub fn Memory.topic(self) -> Topic {
  match @detail {
    :rode_with(_) | :rode_together(_, _) | :replaced(_) | :left_with(_) | :outstayed(_, _) =>
      :company
    :passed(_, _) => :passing
    :let_go(_, _, _) => :full_car
    else => :own_ride
  }
}

// Whether the memory says something about this clerk, who isn't its teller.
pub fn Memory.involves(self, clerk: Int) -> Bool {
  match @detail {
    :rode_alone => clerk != @teller
    :rode_with(other) | :replaced(other) | :left_with(other) => clerk == other
    :rode_together(other, _) | :outstayed(other, _) | :passed(other, _) => clerk == other
    :let_go(first, second, _) => clerk == first or clerk == second
    else => false
  }
}

pub fn Memory.concerns(self, clerk: Int) -> Bool { clerk == @teller or @involves(clerk) }

// Whether the teller and each clerk whom they name are different people, who all exist.
pub fn Memory.has_real_cast(self, clerk_count: Int) -> Bool {
  0 <= @teller < clerk_count and match @detail {
    :rode_with(other) | :replaced(other) | :left_with(other) => @is_colleague(other, clerk_count)
    :rode_together(other, _) | :outstayed(other, _) | :passed(other, _) =>
      @is_colleague(other, clerk_count)
    :let_go(first, second, _) =>
      first != second and @is_colleague(first, clerk_count) and @is_colleague(second, clerk_count)
    else => true
  }
}

fn Memory.is_colleague(self, clerk: Int, clerk_count: Int) -> Bool {
  0 <= clerk < clerk_count and clerk != @teller
}

// The part of the memory that's about the teller's journey alone.
pub fn Memory.suits(self, shaft: Shaft, mine: Journey) -> Bool {
  match @detail {
    :boarded_at(tick) => mine.boarded == tick
    :left_at(tick) => mine.left == tick
    :took_car(car) => mine.car == car
    :set_off(is_upward) => mine.starts_upward(shaft) == is_upward
    :bound_for(floor) => mine.destination.floor == floor
    :rode_for(ticks) => mine.left - mine.boarded == ticks
    :kept_awake => not mine.destination.is_missed
    :went_round(is_over_the_top) =>
      mine.destination.is_missed and mine.starts_upward(shaft) == is_over_the_top
    :let_go(_, _, some(car)) => shaft.car_ahead(mine.car) == car
    else => true
  }
}

// The part that's about the teller's journey and that of one clerk whom it involves.
pub fn Memory.links(self, shaft: Shaft, mine: Journey, theirs: Journey) -> Bool {
  match @detail {
    :rode_alone => not mine.shares_car_with(theirs)
    :rode_with(_) => mine.shares_car_with(theirs)
    :rode_together(_, ticks) => mine.shares_car_with(theirs)
      and min(mine.left, theirs.left) - max(mine.boarded, theirs.boarded) == ticks
    :replaced(_) => mine.car == theirs.car and mine.boarded == theirs.left
    :left_with(_) => mine.car == theirs.car and mine.left == theirs.left
    :outstayed(_, floor) =>
      mine.shares_car_with(theirs) and theirs.left < mine.left and theirs.destination.floor == floor
    :passed(_, floor) => mine.passes(theirs, shaft, floor) is not none
    :let_go(_, _, _) =>
      theirs.car == shaft.car_ahead(mine.car) and theirs.is_riding(mine.boarded - 1)
    else => true
  }
}

// `morning` has each clerk's journey.
pub spec fn Memory.holds(self, shaft: Shaft, morning: [Journey]) -> Bool {
  @has_real_cast(morning.size)
    and @suits(shaft, morning[@teller])
    and every clerk in 0..morning.size {
      if @involves(clerk) { @links(shaft, morning[@teller], morning[clerk]) }
    }
}

pub fn Memory.is_true(self, shaft: Shaft, morning: [Journey]) -> Bool {
  claim result == @holds(shaft, morning)

  if not @has_real_cast(morning.size) { return false }

  mine = morning[@teller]
  for clerk, theirs in morning {
    if @involves(clerk) and not @links(shaft, mine, theirs) { return false }
  }

  @suits(shaft, mine)
}

// The brief's three kinds of memory are true just when the clerks were where they say. These claims
// go by where the cars are at each tick, and not by the helpers that `links` calls.
pub proof fn meetings_really_happened(shaft: Shaft, morning: [Journey], teller: Int, other: Int) {
  require 0 <= teller < morning.size and 0 <= other < morning.size
  require every ride in morning { ride.car < shaft.car_count() }

  spec (mine, theirs) = (morning[teller], morning[other])

  claim Memory { teller, detail: :rode_with(other) }.holds(shaft, morning)
    == (teller != other and any tick in mine.boarded..mine.left {
      rides_on_from(shaft, theirs, tick, shaft.place(mine.car, tick))
    })

  claim every floor in 1..=shaft.floors {
    Memory { teller, detail: :passed(other, floor) }.holds(shaft, morning)
      == any tick in mine.boarded..=mine.left { are_opposite(shaft, mine, theirs, floor, tick) }
  }

  spec door = shaft.place(mine.car, mine.boarded)
  claim every third in 0..morning.size {
    Memory { teller, detail: :let_go(other, third, none) }.holds(shaft, morning)
      == (other != third
        and rides_on_from(shaft, theirs, mine.boarded - 1, door)
        and rides_on_from(shaft, morning[third], mine.boarded - 1, door))
  }

  // Two clerks who share a car are both in it once the later one has stepped in.
  spec both_in = max(mine.boarded, theirs.boarded)
  prove if mine.shares_car_with(theirs) {
    rides_on_from(shaft, theirs, both_in, shaft.place(mine.car, both_in))
  }
}

spec fn rides_on_from(shaft: Shaft, ride: Journey, tick: Int, place: Int) -> Bool {
  ride.boarded <= tick < ride.left and shaft.place(ride.car, tick) == place
}

spec fn are_opposite(shaft: Shaft, mine: Journey, theirs: Journey, floor: Int, tick: Int) -> Bool {
  theirs.boarded <= tick <= theirs.left
    and shaft.height(mine.car, tick) == floor
    and shaft.height(theirs.car, tick) == floor
    and shaft.is_rising(mine.car, tick) != shaft.is_rising(theirs.car, tick)
}
