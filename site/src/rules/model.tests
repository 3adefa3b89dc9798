// A model elevator, for other tests to compare the rules with. It turns a real ring of cars, and
// reads the memories off what happened, as the page's help explains them. It has to stay apart
// from the rules' own functions, or one slip would change both.
import ./journey { Journey }
import ./memory { Memory }
import ./puzzle { Puzzle }

pub type Side = rising | loft | falling | pit

// One car at one tick. `riders` are those who are in it as it moves on.
pub data Stop {
  tick: Int,
  car: Int,
  height: Int,
  side: Side,
  stepped_out: List<Int> = [],
  riders: List<Int> = [],
}

// `trails` has each clerk's stops, from stepping in to stepping out.
pub data Film { stops: List<Stop>, trails: List<List<Stop>> }

// The cars at tick 0, in the order that they travel. Car 0 is at floor 1, with car 1 behind it.
fn ring(floors: Int) -> List<Stop> {
  var places = List<(Int, Side)>()
  for floor in 1..=floors { places.push((floor, :rising)) }
  places.push((floors + 1, :loft))
  for floor in reverse 1..=floors { places.push((floor, :falling)) }
  places.push((0, :pit))

  cars = [0] + List.filled_by(places.size - 1, at => at + 1).reversed()
  List.filled_by(places.size, at => Stop {
    tick: 0,
    car: cars[at],
    height: places[at].0,
    side: places[at].1,
  })
}

// Runs until everyone has had their ride. It doesn't look at when the rules say that they leave.
pub fn act_out(floors: Int, morning: [Journey]) -> Film {
  var film = Film { stops: [], trails: List.filled(morning.size, List<Stop>()) }
  var is_dozing = morning.map(ride => ride.destination.is_missed)
  var cars = ring(floors), arrivals = 0
  while arrivals < morning.size {
    for edit stop in cars {
      for clerk in copy stop.riders {
        if morning[clerk].destination.floor != stop.height { continue }
        if replace(edit is_dozing[clerk], false) { continue }
        stop.riders.retain(other => other != clerk)
        stop.stepped_out.push(clerk)
        arrivals += 1
      }

      for clerk, ride in morning {
        if ride.boarded == stop.tick and ride.car == stop.car { stop.riders.push(clerk) }
      }

      for clerk in stop.stepped_out + stop.riders { film.trails[clerk].push(stop) }
    }

    film.stops.extend(cars)
    cars = turned(cars)
  }

  film
}

fn turned(cars: [Stop]) -> List<Stop> {
  List.filled_by(cars.size, at => {
    behind = cars[if at == 0 { cars.size - 1 } else { at - 1 }]
    Stop {
      tick: behind.tick + 1,
      car: behind.car,
      height: cars[at].height,
      side: cars[at].side,
      riders: behind.riders,
    }
  })
}

// Whether the teller really saw this.
pub fn Film.shows(self, memory: Memory) -> Bool {
  me = memory.teller
  trail = @trails.get(me) else return false
  (first, last) = (trail[0], trail[trail.size - 1])
  match memory.detail {
    :boarded_at(tick) => first.tick == tick
    :left_at(tick) => last.tick == tick
    :took_car(car) => first.car == car
    :set_off(is_upward) => (trail[1].height > first.height) == is_upward
    :bound_for(floor) => last.height == floor
    :rode_for(ticks) => trail.count(stop => stop.riders.has(me)) == ticks
    :kept_awake => trail.count(stop => stop.height == last.height) == 1
    :went_round(true) => trail.any(stop => stop.side == :loft)
    :went_round(false) => trail.any(stop => stop.side == :pit)
    :rode_alone => trail.all(stop => stop.riders == [me] or stop.stepped_out.has(me))
    :rode_with(other) => @minutes_together(me, other) > 0
    :rode_together(other, ticks) => ticks > 0 and @minutes_together(me, other) == ticks
    :replaced(other) => first.stepped_out.has(other)
    :left_with(other) => other != me and last.stepped_out.has(other)
    :outstayed(other, floor) =>
      trail[1..trail.size - 1].any(stop => stop.height == floor and stop.stepped_out.has(other))
    :passed(other, floor) => are_opposite(trail, @trails.get(other) else return false, floor)
    :let_go(one, other, car) => one != other
      and @stops.any(
        stop => (stop.tick + 1, stop.height, stop.side) == (first.tick, first.height, first.side)
          and stop.riders.has(one)
          and stop.riders.has(other)
          and (car is none or car == stop.car)
      )
  }
}

fn Film.minutes_together(self, me: Int, other: Int) -> Int {
  @trails[me].count(stop => other != me and stop.riders.has(me) and stop.riders.has(other))
}

// Whether two trails are at this floor in the same minute, one rising and one falling.
fn are_opposite(mine: [Stop], theirs: [Stop], floor: Int) -> Bool {
  mine.any(
    here => here.height == floor
      and theirs.any(
        there => there.tick == here.tick and there.height == floor and there.side != here.side
      )
  )
}

pub fn expect_to_act_out(puzzle: Puzzle) {
  film = act_out(puzzle.office.shaft.floors, puzzle.answer)
  expect film.trails.map(trail => trail[0].height) == puzzle.office.homes
  expect film.trails.map(trail => trail[trail.size - 1].tick)
    == puzzle.answer.map(ride => Int(ride.left))
  expect film.stops.all(stop => stop.riders.size <= 2 and stop.tick <= puzzle.office.last_tick())

  // The closing report counts on this.
  expect film.stops.any(stop => stop.side == :loft and not stop.riders.is_empty())

  for memory in puzzle.memories {
    expect film.shows(memory)

    // A player who doesn't count stepping in or out as passing by has to find it true as well.
    if memory.detail is :passed(other, floor) {
      (mine, theirs) = (film.trails[memory.teller], film.trails[other])
      expect are_opposite(mine[1..mine.size - 1], theirs[1..theirs.size - 1], floor)
    }
  }
}
