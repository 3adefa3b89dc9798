// The clerks in the picture of the building.
import ../cast
import ../poses { Pose }
import ../rules/office
import ../scene
import ../state/desk
import ../state/dial
import ../state/escort
import ./figure { Figure }

pub view Riders() {
  for clerk, settled in desk.settled key clerk {
    if settled is none {
      for side, at in poses.waiting_spots(desk.office, desk.settled, clerk) key side {
        <Rider clerk={clerk} pose={Pose { at }}/>
      }
    } else {
      <Rider clerk={clerk} pose={poses.pose(desk.office, desk.settled, clerk, dial.time)}/>
    }
  }
  for clerk in 0..desk.office.clerk_count() { <Ticket clerk={clerk}/> }
}

// The keyboard makes the same entries on the clerk's card, so this needn't be a control too.
view Rider(clerk: Int, pose: Pose) {
  <g
    class="rider rider-{cast.member(clerk).name}"
    class.unsettled={desk.settled[clerk] is none}
    role="presentation"
    transform="translate({pose.at.x.to_fixed(1)} {pose.at.y.to_fixed(1)})"
    on.click={escort.pick(clerk)}
  >
    if escort.picked == clerk {
      <rect class="spotlight" x="-13" y="-46" width="26" height="46" rx="7"/>
    }
    <g transform="translate(0 -2.5)"><Figure clerk={clerk} is_alarmed={pose.is_alarmed}/></g>
  </g>
}

// Until a clerk has a destination, a ticket marks their car for as long as they could be in it.
view Ticket(clerk: Int) {
  entry = desk.entries[clerk]
  (some(boarded), some(car), none) = (entry.boarded, entry.car, entry.destination) else return

  if desk.office.shaft.height(car, boarded) != desk.office.homes[clerk] { return }

  latest =
    office.rides_from(desk.office.shaft, boarded, car).map(ride => ride.left).max() else return

  if not (boarded <= dial.tick <= latest) { return }

  at = scene.car_point(desk.office.shaft, car, dial.time)
  rank = desk.entries[..clerk].count(other => other.car == car and other.destination is none)
  (x, y) = (at.x - 19.0 + 38.0 * F64(rank % 2), at.y - 48.0 + 15.0 * F64(rank / 2))

  <g class="ticket" transform="translate({x.to_fixed(1)} {y.to_fixed(1)})">
    <rect x="-11" y="-8" width="22" height="15" rx="3" fill={cast.member(clerk).coat}/>
    <text y="3.5">"{cast.initial(clerk)}?"</text>
  </g>
}
