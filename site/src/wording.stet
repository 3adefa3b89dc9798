// Puts the rules' values into English.
import ./cast { name }
import ./rules/choice { Choice, Field }
import ./rules/journey { Destination, Journey }
import ./rules/memory { Memory }
import ./rules/objection { Objection }
import ./rules/office { Office }

pub fn time(tick: Int) -> Text { "9:{tick.zero_pad(2)}" }

pub fn letter(car: Int) -> Text { "{Char(u8(Int('A') + car))}" }

pub fn destination(goal: Destination) -> Text {
  if goal.is_missed { "Floor {goal.floor}, missed" } else { "Floor {goal.floor}" }
}

// A choice as its field shows it.
pub fn choice(chosen: Choice) -> Text {
  match chosen {
    :time(tick) => time(tick)
    :car(car) => letter(car)
    :destination(goal) => destination(goal)
  }
}

// Joins words as in "A, B or C".
pub fn series(words: [Text], conjunction: Str) -> Text {
  if words.size < 2 { return words.join("") }
  "{words[..words.size - 1].join(", ")} {conjunction} {words[words.size - 1]}"
}

// What remains for a field. A destination is quoted, since it may have a comma of its own.
pub fn shortlist(field: Field, remaining: [Choice]) -> Text {
  if not (1 <= remaining.size <= 3) { return "{remaining.size} {field.name}s" }
  series(
    remaining.map(it => if field == :destination { "“{choice(it)}”" } else { choice(it) }),
    "or",
  )
}

pub fn minutes(ticks: Int) -> Text { ticks.with_noun("minute", "minutes") }

// The memory in its teller's own words.
pub fn testimony(memory: Memory) -> Text {
  match memory.detail {
    :boarded_at(tick) => "The clock said {time(tick)} as I stepped in."
    :left_at(tick) => "It was {time(tick)} when I stepped out."
    :took_car(car) => "I took car {letter(car)}. My umbrella is still in it."
    :set_off(true) => "I stepped into a rising car."
    :set_off(false) => "I stepped into a descending car."
    :bound_for(floor) => "I had a file to deliver to floor {floor}."
    :rode_for(ticks) => "My whole ride took {minutes(ticks)}."
    :kept_awake => "I have never missed my floor in my life."
    :went_round(true) => "I missed my floor and went over the top."
    :went_round(false) => "I missed my floor and went through the pit."
    :rode_alone => "I had the car to myself the whole way."
    :rode_with(other) => "I shared a car with {name(other)}."
    :rode_together(other, ticks) => "{name(other)} and I shared a car for exactly {minutes(ticks)}."
    :replaced(other) => "{name(other)} stepped out of my car just as I stepped in."
    :left_with(other) => "{name(other)} and I stepped out of one car together."
    :outstayed(other, floor) =>
      "I rode with {name(other)}, who got out before me, at floor {floor}."
    :passed(other, floor) => "{name(other)} passed me at floor {floor}, going the other way."
    :let_go(first, second, car) => {
      full_car = if car is some(known) { "car {letter(known)}" } else { "a car" }
      "I had to let {full_car} go, as {name(first)} and {name(second)} filled it. I took the next."
    }
  }
}

// Where a clerk starts, and once their journey is settled, how it ends.
pub fn route(office: Office, clerk: Int, settled: Journey?) -> Text {
  home = office.homes[clerk]
  ride = settled else return "Steps in at floor {home}"
  detour = if ride.goes_over_the_top(office.shaft) {
    " over the top"
  } else if ride.destination.is_missed {
    " through the pit"
  } else {
    ""
  }

  "Floor {home}{detour} to {ride.destination.floor}, out at {time(ride.left)}"
}

pub fn objection(office: Office, clerk: Int, found: Objection) -> Text {
  home = office.homes[clerk]
  match found {
    :car_elsewhere(car, tick) => {
      rising = letter(office.shaft.car_at(home, tick, true))
      falling = letter(office.shaft.car_at(home, tick, false))
      "At {time(tick)} the cars at floor {home} are {rising} and {falling}, not {letter(car)}."
    }
    :car_never_comes(car) => "Car {letter(car)} doesn't leave floor {home} for another floor between 9:00 and {time(office.last_boarding)}."
    :wrong_way => "That car is going the wrong way. Clerks set off toward their floor."
    :struck_out => "{name(clerk)}'s notes leave no journey. Lift a strike."
    :crowded => "That puts more than two clerks in one car."
  }
}

// Names the clerks who missed their floors. In every case, someone goes over the top.
pub fn findings(office: Office, morning: [Journey]) -> Text {
  var over = List<Text>(), under = List<Text>()
  for clerk, ride in morning {
    if ride.goes_over_the_top(office.shaft) {
      over.push(name(clerk))
    } else if ride.destination.is_missed {
      under.push(name(clerk))
    }
  }

  var report = "{series(over, "and")} went over the top, and came down the right way up."
  if not under.is_empty() {
    report += " {series(under, "and")} would rather not discuss the pit."
  }

  report
}
