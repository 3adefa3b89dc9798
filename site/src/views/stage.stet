// The elevator and the controls that turn it.
import icons { Icon }
import widgets/tabs
import ../state/address
import ../state/desk
import ../state/dial
import ../wording
import ./doorway { Doorway }
import ./elevator { Elevator }
import ./timetable { Timetable }

table Picture | title: Str {
  building    | "Building"
  timetable   | "Timetable"
}

pub view Stage() {
  var picture = Picture.building

  <section class="stage" aria-label="The elevator">
    <header>
      <h1><small>"Clerks on the"</small> " Endless Elevator"</h1>
      <tabs.Tabs
        id="pictures"
        aria-label="Picture"
        items={Picture.all}
        selected={@picture}
        on.select={@picture = value}
      >
        view label(item) { {item.title} }
      </tabs.Tabs>
    </header>
    <tabs.Panel id="pictures" class="picture">
      match @picture {
        :building => <Elevator/>
        :timetable => <Timetable key={address.id.slug()}/>
      }
    </tabs.Panel>
    <Doorway/>
    <Crank/>
  </section>
}

view Crank() {
  <div class="crank">
    <button
      class="icon play"
      aria-label={if dial.is_playing { "Pause" } else { "Play" }}
      on.click={dial.play_or_pause()}
    >
      <Icon name={if dial.is_playing { icons.pause } else { icons.play }}/>
    </button>
    <button class="icon" aria-label="A minute earlier" on.click={dial.turn_to(dial.tick - 1)}>
      <Icon name={icons.chevron_left}/>
    </button>
    <input
      type="range"
      aria-label="Turn the loop"
      aria-valuetext={wording.time(dial.tick)}
      min="0"
      max={desk.office.last_tick()}
      value={dial.tick}
      on.input={dial.turn_to(value)}
    />
    <button class="icon" aria-label="A minute later" on.click={dial.turn_to(dial.tick + 1)}>
      <Icon name={icons.chevron_right}/>
    </button>
    <span class="clock">{wording.time(dial.tick)}</span>
  </div>
}
