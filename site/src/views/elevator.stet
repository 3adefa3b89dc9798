// The picture of the building, with the loop as far as it has been turned.
import ../rules/shaft { Shaft }
import ../scene { floor_y, wheel_radius }
import ../state/desk
import ../state/dial
import ../wording
import ./building { Building, FloorNumbers }
import ./riders { Riders }

// The chain holds each car by its middle, this far above its floor.
const hanger = 27.0

pub view Elevator() {
  live top = floor_y(desk.office.shaft.loft()) - 78.0

  <svg
    class="elevator"
    viewBox="-242 {@top} 484 {18.0 - @top}"
    role="img"
    aria-label="The elevator at {wording.time(dial.tick)}"
  >
    <Building shaft={desk.office.shaft}/>
    <Machinery shaft={desk.office.shaft}/>
    <FloorNumbers shaft={desk.office.shaft}/>
    for car in 0..desk.office.shaft.car_count() { <Cabin car={car}/> }
    <Riders/>
  </svg>
}

view Machinery(shaft: Shaft) {
  (upper, lower) = (floor_y(shaft.floors) - hanger, floor_y(1) - hanger)

  <Wheel y={upper}/>
  <Wheel y={lower}/>
  <rect
    class="chain"
    x={-wheel_radius}
    y={upper - wheel_radius}
    width={2.0 * wheel_radius}
    height={lower - upper + 2.0 * wheel_radius}
    rx={wheel_radius}
    stroke-dashoffset={-90.0 * dial.time}
  />
}

view Wheel(y: F64) {
  <g class="wheel" transform="translate(0 {y}) rotate({90.0 * dial.time})">
    <circle class="teeth" r={wheel_radius - 5.0} pathLength="64"/>
    <circle r={wheel_radius - 10.0}/>
    for spoke in 0..3 { <path d="M-50 0H50" transform="rotate({60 * spoke})"/> }
  </g>
}

view Cabin(car: Int) {
  at = scene.car_point(desk.office.shaft, car, dial.time)

  <g class="cabin" transform="translate({at.x.to_fixed(1)} {at.y.to_fixed(1)})">
    <rect class="panel" x="-28" y="-55" width="56" height="55" rx="3"/>
    <path class="lamplight" d="M-8 -42h16l19 40h-54z"/>
    <path class="trim" d="M-29 -56h58v14h-58zM-29 -2h58v4h-58z"/>
    <text y="-44.3">{wording.letter(car)}</text>
  </g>
}
