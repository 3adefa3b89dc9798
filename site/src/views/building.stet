// The parts of the picture that stand still: the roof, the offices and the cellar.
import ../rules/shaft { Shaft }
import ../scene { floor_y, storey }

const departments: List<Text> = [
  "Post room", "Records", "Typing pool", "Accounts", "Legal", "Canteen",
]

pub view Building(shaft: Shaft) {
  <g transform="translate(0 {floor_y(shaft.loft())})">
    <path class="chimney" d="M150 0v-62h-4v-7h30v7h-4v62z"/>
    <path class="roof" d="M-238 0l40 -44h100l28 -28h140l28 28h100l40 44z"/>
    <text class="machine-room" x="-150" y="-16">"The loft"</text>
  </g>
  <rect class="cellar" x="-231" y={-storey} width="462" height={storey + 14.0}/>
  <text class="machine-room" x="-150" y="-20">"The pit"</text>
  for floor in 1..=shaft.floors {
    <g transform="translate(0 {floor_y(floor)})"><Storey floor={floor}/></g>
  }
}

// The room on the right is a mirror image with the next set of furniture, so that no two rooms side
// by side, or one above the other, look alike.
view Storey(floor: Int) {
  <rect class="well" x="-92" y={-storey} width="184" height={storey}/>
  <Room furniture={floor}/>
  <g transform="scale(-1 1)"><Room furniture={floor + 1}/></g>
  <text class="department" x="-102" y="-47" text-anchor="end">"▲"</text>
  <text class="department" x="-223" y="-47">{departments[floor - 1]}</text>
  <text class="department" x="102" y="-47">"▼"</text>
}

// There are three sets of furniture, taken in turn: filing cabinets, a desk and a plant.
view Room(furniture: Int) {
  <rect class="wall" x="-230" y={-storey} width="138" height={storey}/>
  <rect class="wainscot" x="-230" y="-17" width="138" height="17"/>
  <g class="furniture" transform="translate(-223 -2)">
    match furniture % 3 {
      0 => <path d="M0 0v-34h18v34zM0 -23h18M0 -12h18M7 -29h4M7 -18h4M7 -7h4M18 0v-23h18v23zM18 -12h18M25 -18h4M25 -7h4"/>
      1 => <path d="M0 -20h40v4h-40zM3 -16v16M24 -16h13v16h-13zM8 -20l2 -6h12l2 6zM12 -26v-7h8v7"/>
      else => <path d="M10 0l-2 -12h16l-2 12zM16 -12q-14 -4 -14 -16q12 2 14 16q-7 -14 0 -26q7 12 0 26q2 -14 14 -16q0 12 -14 16"/>
    }
  </g>
  <rect class="frame" x="-230" y={-storey} width="138" height={storey}/>
}

pub view FloorNumbers(shaft: Shaft) {
  for floor in 1..=shaft.floors {
    <g class="floor-number" transform="translate(0 {floor_y(floor) - 27.0})">
      <circle r="13"/>
      <text y="5.5">"{floor}"</text>
    </g>
  }
}
