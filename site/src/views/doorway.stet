// The buttons that step the picked clerk into a car, and out of it.
import ../cast
import ../state/desk
import ../state/dial
import ../state/escort
import ../wording
import ./figure { Portrait }

pub view Doorway() {
  <div class="doorway" tabindex="-1">
    if escort.picked is some(clerk) {
      <Moves clerk={clerk}/>
    } else {
      <p>"Slide to turn the loop. Pick a clerk to step them in and out."</p>
    }
  </div>
}

view Moves(clerk: Int) {
  <span class="who" style.--coat={cast.member(clerk).coat}>
    <Portrait clerk={clerk}/>
    <span class="wide-only">{cast.name(clerk)}</span>
  </span>
  for at, car in escort.cars_at_the_door(clerk) key at {
    arrow = if desk.office.shaft.is_rising(car, dial.tick) { "▲" } else { "▼" }
    <button on.click={escort.step_in(clerk, car)}>"Into {wording.letter(car)} {arrow}"</button>
  }
  <button
    class="end"
    disabled={escort.ride_ending_now(clerk) is none}
    on.click={escort.step_out(clerk)}
  >
    "Step out"
  </button>
}
