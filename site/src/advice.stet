// The porter's words.
import ./cast { name }
import ./rules/choice { Field }
import ./rules/journey { Journey }
import ./rules/memory { Memory }
import ./wording { letter, minutes, time }

// What a memory is good for.
pub fn gloss(memory: Memory) -> Text {
  teller = name(memory.teller)
  match memory.detail {
    :boarded_at(tick) => "{teller} took one of the two cars that were at the door at {time(tick)}."
    :left_at(tick) => "At {time(tick)}, {teller}'s car was level with the destination."
    :took_car(car) => "{teller} stepped in as car {letter(car)} came by."
    :set_off(true) => "{teller} was bound for a higher floor."
    :set_off(false) => "{teller} was bound for a lower floor."
    :bound_for(floor) => "{teller} set off toward floor {floor}, but may have missed it."
    :rode_for(ticks) => "{teller} stepped out {minutes(ticks)} after stepping in."
    :kept_awake => "{teller} was out before the car reached the loft or the pit."
    :went_round(true) => "{teller} set off upward, and stepped out on the way down."
    :went_round(false) => "{teller} set off downward, and stepped out on the way up."
    :rode_alone => "Nobody else was in {teller}'s car during the ride."
    :rode_with(other) => "{teller} and {name(other)} were in one car for at least a minute."
    :rode_together(other, ticks) => "{teller} and {name(other)} were in one car. {minutes(ticks)} after both were in, one or both got out."
    :replaced(other) =>
      "{name(other)}'s ride ended where and when {teller}'s began, in the same car."
    :left_with(other) =>
      "{teller} and {name(other)} had the same car, and left it at the same time."
    :outstayed(other, floor) =>
      "{name(other)} left {teller}'s car at floor {floor}, and {teller} rode on."
    :passed(other, floor) => "{teller} and {name(other)} were both aboard when their cars faced each other at floor {floor}."
    :let_go(first, second, car) => {
      full_car = if car is some(known) { "car {letter(known)}," } else { "the car" }
      "{name(first)} and {name(second)} were in {full_car} just ahead of {teller}'s, as it left {teller}'s floor."
    }
  }
}

// Lists the values of a field among the journeys that are left.
pub fn remaining(field: Field, journeys: [Journey]) -> Text {
  var values = List<Text>()
  for ride in journeys {
    if not values.has(value_of(field, ride)) { values.push(value_of(field, ride)) }
  }

  match values.size {
    1 => "That leaves only {values[0]}."
    2..=4 => "That leaves {wording.series(values.sorted(), "or")}."
    else => "That leaves {values.size} {field.name}s."
  }
}

fn value_of(field: Field, ride: Journey) -> Text {
  match field {
    :time => time(ride.boarded)
    :car => "car {letter(ride.car)}"
    :destination if ride.destination.is_missed => "floor {ride.destination.floor} (missed)"
    :destination => "floor {ride.destination.floor}"
  }
}
