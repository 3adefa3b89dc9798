// The clerks in the picture of the building.
import ../cast
import ../poses { Pose }
import ../state/desk
import ../state/dial
import ../state/escort
import ./figure { Figure }

pub view Riders() {
  for clerk in 0..desk.office.clerk_count() {
    for side, pose in poses.of_clerk(desk.office, desk.rides, clerk, dial.time) key side {
      <Rider clerk={clerk} pose={pose}/>
    }
  }
  for clerk in 0..desk.office.clerk_count() { <Ticket clerk={clerk}/> }
}

// The keyboard makes the same entries on the clerk's card, so this needn't be a control too.
view Rider(clerk: Int, pose: Pose) {
  <g
    class="rider rider-{cast.member(clerk).name}"
    class.unsettled={desk.settled[clerk] is none}
    class.faint-rider={pose.faint_seat is not none}
    role="presentation"
    transform="translate({pose.at.x.to_fixed(1)} {pose.at.y.to_fixed(1)})"
    on.click={escort.pick(clerk)}
  >
    if escort.picked == clerk {
      <rect class="spotlight" x="-13" y="-46" width="26" height="46" rx="7"/>
    }
    <g transform="translate(0 -2.5)"><Figure clerk={clerk} is_alarmed={pose.is_alarmed}/></g>
  </g>
}

// A ticket marks a faint rider's car while there's no room in it for their figure.
view Ticket(clerk: Int) {
  at = poses.tag(desk.office, desk.rides, clerk, dial.time) else return

  <g class="ticket" transform="translate({at.x.to_fixed(1)} {at.y.to_fixed(1)})">
    <rect x="-11" y="-8" width="22" height="15" rx="3" fill={cast.member(clerk).coat}/>
    <text y="3.5">"{cast.initial(clerk)}?"</text>
  </g>
}
