// The elevator and the controls that turn it.
import icons { Icon }
import ../state/desk
import ../state/dial
import ../wording
import ./elevator { Elevator }

pub view Stage() {
  <section class="stage" aria-label="The elevator">
    <div class="picture"><Elevator/></div>
    <Crank/>
  </section>
}

view Crank() {
  <div class="crank">
    <button
      class="icon play"
      aria-label={if dial.is_playing { "Pause" } else { "Play" }}
      on.click={dial.play_or_pause()}
    >
      <Icon name={if dial.is_playing { icons.pause } else { icons.play }}/>
    </button>
    <button class="icon" aria-label="A minute earlier" on.click={dial.turn_to(dial.tick - 1)}>
      <Icon name={icons.chevron_left}/>
    </button>
    <input
      type="range"
      aria-label="Turn the loop"
      aria-valuetext={wording.time(dial.tick)}
      min="0"
      max={desk.office.last_tick()}
      value={dial.tick}
      on.input={dial.turn_to(value)}
    />
    <button class="icon" aria-label="A minute later" on.click={dial.turn_to(dial.tick + 1)}>
      <Icon name={icons.chevron_right}/>
    </button>
    <span class="clock">{wording.time(dial.tick)}</span>
  </div>
}
