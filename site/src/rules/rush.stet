// Makes up a morning rush that's worth asking about. Clerks who rode at random would seldom meet,
// so each one is given a ride that meets someone who already has theirs.
import random { Rng }
import ./capacity
import ./journey { Journey }
import ./level { Level }
import ./office
import ./shaft { Shaft }
import ./witnesses

type Role = go_over_the_top | share_a_car | take_a_place | let_a_car_go | pass_someone

const first_roles: List<Role> = [:go_over_the_top, :share_a_car, :let_a_car_go, :pass_someone]
const later_roles: List<Role> = [:share_a_car, :take_a_place, :let_a_car_go, :pass_someone]

pub fn invent(level: Level, edit rng: Rng) -> List<Journey> {
  shaft = Shaft { floors: level.floors }
  var rides = List<Journey>()
  for tick in 0..=level.last_boarding {
    for car in 0..shaft.car_count() { rides.append(office.rides_from(shaft, tick, car)) }
  }

  loop {
    if attempt(level, shaft, rides, edit rng) is some(morning) { return morning }
  }
}

// It's none if some clerk's role can't be filled.
fn attempt(level: Level, shaft: Shaft, rides: [Journey], edit rng: Rng) -> List<Journey>? {
  var is_dreamer = List.filled_by(level.clerks, clerk => clerk < level.dreamers)
  rng.shuffle(edit is_dreamer[1..])

  var morning = List<Journey>()
  for clerk in 0..level.clerks {
    role = first_roles.get(clerk) else later_roles[rng.below(later_roles.size)]
    suitable = rides.filter(
      ride => ride.destination.is_missed == is_dreamer[clerk]
        and plays(role, shaft, morning, ride)
        and has_room(morning, ride)
    )
    morning.push(try rng.choice(suitable))
  }

  rng.shuffle(edit morning)
  morning
}

fn plays(role: Role, shaft: Shaft, others: [Journey], ride: Journey) -> Bool {
  match role {
    :go_over_the_top => ride.goes_over_the_top(shaft)
    :share_a_car => others.any(other => ride.shares_car_with(other)) and not others.has(ride)
    :take_a_place => others.any(other => other.car == ride.car and other.left == ride.boarded)
    :let_a_car_go => witnesses.riders_ahead(shaft, others, ride).size == 2
    :pass_someone =>
      others.any(other => not witnesses.passing_floors(shaft, ride, other).is_empty())
  }
}

fn has_room(others: [Journey], ride: Journey) -> Bool {
  not capacity.is_crowded(([ride] + others).map(it => some(it)), 0)
}
