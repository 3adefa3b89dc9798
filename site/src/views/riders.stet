// The clerks in the picture of the building.
import ../cast
import ../poses { Pose }
import ../seats { Seat }
import ../state/desk
import ../state/dial
import ../state/escort
import ../tags
import ./figure { Figure }

pub view Riders() {
  for clerk in 0..desk.office.clerk_count() {
    for side, pose in poses.of_clerk(desk.office, desk.rides, clerk, dial.time) key side {
      <Rider clerk={clerk} pose={pose}/>
    }
  }
  for clerk in 0..desk.office.clerk_count() { <Tag clerk={clerk}/> }
}

// The keyboard makes the same entries on the clerk's card, so this needn't be a control too.
view Rider(clerk: Int, pose: Pose) {
  <g
    class="rider rider-{cast.member(clerk).name}"
    class.unsettled={desk.settled[clerk] is none}
    class.faint-rider={pose.is_riding_faintly()}
    role="presentation"
    transform="translate({pose.at.x.to_fixed(1)} {pose.at.y.to_fixed(1)})"
    on.click={escort.pick(clerk)}
  >
    <g class="body">
      if escort.picked == clerk {
        // A faint rider's spotlight stops short of the car's letter, which hangs low on a phone.
        height = if pose.is_riding_faintly() { 36 } else { 46 }
        <rect class="spotlight" x="-13" y={-height} width="26" height={height} rx="7"/>
      }
      <g transform="translate(0 -2.5)">
        <Figure clerk={clerk} is_alarmed={pose.manner == :alarmed}/>
      </g>
    </g>
    if pose.manner is :riding_faintly(seat) { <QuestionMark clerk={clerk} seat={seat}/> }
  </g>
}

// It's held on the outer side, clear of the other rider and of the car's letter.
view QuestionMark(clerk: Int, seat: Seat) {
  <g class="question" transform="translate({seat.offset()} -17)">
    <circle r="7" stroke={cast.member(clerk).coat}/>
    <text y="4.3">"?"</text>
  </g>
}

// A tag marks a faint rider's car while there's no room in it for their figure.
view Tag(clerk: Int) {
  at = tags.of_clerk(desk.office, desk.rides, clerk, dial.time) else return

  <g class="tag" transform="translate({at.x.to_fixed(1)} {at.y.to_fixed(1)})">
    <rect x="-11" y="-8" width="22" height={tags.height} rx="3" fill={cast.member(clerk).coat}/>
    <text y="3.5">"{cast.initial(clerk)}?"</text>
  </g>
}
