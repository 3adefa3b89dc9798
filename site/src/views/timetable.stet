// The whole morning at once. Time runs across and floors run up, so each car is a zigzag.
import ../cast
import ../rules/journey { Journey }
import ../rules/office { Office }
import ../rules/shaft { pit }
import ../scene { Point }
import ../seats
import ../state/desk
import ../state/dial
import ../wording

const width = 500.0
const left_margin = 46.0
const top_margin = 26.0
const row_height = 56.0

// Each floor has a lane above its middle for the rising car, and one below for the falling car.
const lane = 11.0

fn column_width(office: Office) -> F64 { (width - left_margin - 4.0) / F64(office.last_tick() + 1) }

fn column_x(office: Office, time: F64) -> F64 { left_margin + column_width(office) * (time + 0.5) }

fn row_y(office: Office, height: Int) -> F64 {
  top_margin + row_height * (F64(office.shaft.loft() - height) + 0.5)
}

fn car_y(office: Office, car: Int, tick: Int) -> F64 {
  height = office.shaft.height(car, tick)
  if height == pit or height == office.shaft.loft() { return row_y(office, height) }
  row_y(office, height) + if office.shaft.is_rising(car, tick) { -lane } else { lane }
}

fn track(office: Office, car: Int, from: Int, to: Int) -> Text {
  ticks = List.filled_by(to - from + 1, step => from + step)
  ticks
    .map(tick => "{column_x(office, F64(tick)).to_fixed(0)},{car_y(office, car, tick).to_fixed(0)}")
    .join(" ")
}

live bottom = row_y(desk.office, pit) + row_height / 2.0

pub view Timetable() {
  // The car under the pointer is traced through the whole morning.
  var traced: Int? = none

  <svg
    class="timetable"
    viewBox="0 0 {width} {@bottom}"
    role="img"
    aria-label="Where each car is at each minute"
  >
    <rect class="sheet" width={width} height={@bottom} rx="4"/>
    for height in pit..=desk.office.shaft.loft() { <Row height={height}/> }
    <Cursor/>
    for car in 0..desk.office.shaft.car_count() {
      <polyline
        class="track"
        class.traced={@traced == car}
        points={track(desk.office, car, 0, desk.office.last_tick())}
      />
    }
    for tick in 0..=desk.office.last_tick() { <Column tick={tick} traced={edit @traced}/> }
    for clerk, settled in desk.settled key clerk {
      if settled is some(ride) { <Ribbon clerk={clerk} ride={ride}/> }
    }
    <Initials/>
    for visit in visits(desk.settled) key (visit.car, visit.tick) { <Ring visit={visit}/> }
  </svg>
}

view Row(height: Int) {
  <g transform="translate(0 {row_y(desk.office, height)})">
    if height % 2 == 1 {
      <rect class="band" y={-row_height / 2.0} width={width} height={row_height}/>
    }
    if height == pit or height == desk.office.shaft.loft() {
      <text class="caption" x="23" y="4">
        if height == pit { "Pit" } else { "Loft" }
      </text>
    } else {
      <text class="floor" x="17" y="7">"{height}"</text>
      <text class="caption" x="36" y={4.0 - lane}>"▲"</text>
      <text class="caption" x="36" y={4.0 + lane}>"▼"</text>
    }
  </g>
}

view Cursor() {
  span = column_width(desk.office)

  <rect
    class="cursor"
    x={column_x(desk.office, dial.time) - span / 2.0}
    width={span}
    height={@bottom}
  />
}

// Two clerks in one car are drawn side by side, as they stand.
view Ribbon(clerk: Int, ride: Journey) {
  (who, seat) = (cast.member(clerk), seats.of_settled(desk.settled, clerk))

  <polyline
    class="ribbon"
    id="ribbon-{who.name}"
    stroke={who.coat}
    transform="translate({3.0 * seat.side} 0)"
    points={track(desk.office, ride.car, ride.boarded, ride.left)}
  />
}

// The clerks who are in a car at one tick, or are stepping in or out of it, from left to right.
data Visit { car: Int, tick: Int, clerks: List<Int> = [] }

fn visits(settled: [Journey?]) -> List<Visit> {
  var found = Map<(Int, Int), Visit>()
  clerks = List.filled_by(settled.size, clerk => clerk)
  for clerk in clerks.sorted_by(it => seats.of_settled(settled, it).side) {
    ride = settled[clerk] else continue
    for tick in ride.boarded..=ride.left {
      found.get_or_insert((ride.car, tick), Visit { car: ride.car, tick }).clerks.push(clerk)
    }
  }

  found.values()
}

// Each clerk has an equal share of the ring round the car's letter, clockwise from the bottom.
view Ring(visit: Visit) {
  (x, y) = (column_x(desk.office, F64(visit.tick)), car_y(desk.office, visit.car, visit.tick))

  <g class="visit" transform="translate({x} {y})">
    <circle class="face" r="8.5"/>
    for at, clerk in visit.clerks key at {
      <circle
        class="share"
        r="8.5"
        stroke={cast.member(clerk).coat}
        pathLength={visit.clerks.size}
        stroke-dasharray="1 {visit.clerks.size - 1}"
        transform="rotate({90 + 360 * at / visit.clerks.size})"
      />
    }
    <text y="4.2">{wording.letter(visit.car)}</text>
  </g>
}

const badge_radius = 8.0

// A clerk's initial goes on the line between two floors, where there are no letters. `door` is the
// nearest edge of the ring where they step in.
data Badge { key clerk: Int, at: Point, door: Point }

fn badges(office: Office, settled: [Journey?]) -> List<Badge> {
  var found = List<Badge>()
  for clerk, journey in settled {
    ride = journey else continue
    x = column_x(office, F64(ride.boarded))
    outward = if ride.starts_upward(office.shaft) { -1.0 } else { 1.0 }
    y = row_y(office, office.homes[clerk]) + outward * row_height / 2.0
    door = Point { x, y: y - outward * badge_radius }
    found.push(Badge { clerk, at: Point { x: x - badge_radius, y }, door })
  }

  // Those that would overlap move along the line.
  found.sort_by(it => (it.at.y, it.at.x, seats.of_settled(settled, it.clerk).side))
  for next in 1..found.size {
    before = copy found[next - 1].at
    if before.y == found[next].at.y {
      found[next].at.x = max(found[next].at.x, before.x + 2.0 * badge_radius)
    }
  }

  found
}

// The stems are all drawn first, so that none crosses an initial.
view Initials() {
  live placed = badges(desk.office, desk.settled)

  for badge in @placed {
    (at, door, coat) = (badge.at, badge.door, cast.member(badge.clerk).coat)
    <line class="stem" x1={at.x} y1={at.y} x2={door.x} y2={door.y} stroke={coat}/>
  }
  for badge in @placed {
    <g class="start" transform="translate({badge.at.x} {badge.at.y})">
      <circle r={badge_radius} fill={cast.member(badge.clerk).coat}/>
      <text y="4.2">{cast.initial(badge.clerk)}</text>
    </g>
  }
}

view Column(tick: Int, edit traced: Int?) {
  span = column_width(desk.office)

  <g
    class="column"
    role="presentation"
    id="minute-{tick}"
    transform="translate({column_x(desk.office, F64(tick))} 0)"
    on.click={dial.turn_to(tick)}
  >
    <rect x={-span / 2.0} width={span} height={@bottom} fill="transparent"/>
    <text class="caption" y="18">":{tick.zero_pad(2)}"</text>
    for car in 0..desk.office.shaft.car_count() {
      <Stop car={car} tick={tick} traced={edit @traced}/>
    }
  </g>
}

view Stop(car: Int, tick: Int, edit traced: Int?) {
  <g
    class="stop"
    class.traced={@traced == car}
    transform="translate(0 {car_y(desk.office, car, tick).to_fixed(0)})"
    on.pointerenter={@traced = car}
    on.pointerleave={@traced = none}
  >
    <circle r="8.5"/>
    <text y="4.2">{wording.letter(car)}</text>
  </g>
}
