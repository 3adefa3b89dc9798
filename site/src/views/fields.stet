// The boarding time, car and destination on a clerk's card.
import ../cast
import ../rules/ledger { Entry }
import ../rules/shaft { Car, Tick }
import ../state/desk
import ../state/dial
import ../wording

pub view Fields(clerk: Int) {
  live entry = desk.entries[clerk]
  live destinations = desk.office.destinations(clerk)

  // The loop turns to the chosen time, to show which two cars are at the door.
  fn set_time(choice: Int) {
    desk.write(clerk, Entry { ..@entry, boarded: Tick.of(choice) })
    if choice != unknown { dial.turn_to(choice) }
  }

  <div class="fields">
    <Field
      clerk={clerk}
      label="Time"
      choices={List.filled_by(desk.office.last_boarding + 1, tick => wording.time(tick))}
      chosen={@entry.boarded else unknown}
      on.choose={set_time(value)}
    />
    <Field
      clerk={clerk}
      label="Car"
      choices={List.filled_by(desk.office.shaft.car_count(), car => wording.letter(car))}
      chosen={@entry.car else unknown}
      on.choose={desk.write(clerk, Entry { ..@entry, car: Car.of(value) })}
    />
    <Field
      clerk={clerk}
      label="Destination"
      choices={@destinations.map(wording.destination)}
      chosen={@destinations.find_where(it => @entry.destination == it) else unknown}
      on.choose={desk.write(clerk, Entry { ..@entry, destination: @destinations.get(value) })}
    />
  </div>
}

// A choice is a position in `choices`, or this while the field is blank.
const unknown = -1

view Field(clerk: Int, label: Str, choices: List<Text>, chosen: Int, on.choose: Int) {
  <label>
    {label}
    <select
      aria-label="{cast.name(clerk)}'s {label.lower_ascii()}"
      class.blank={chosen == unknown}
      value={chosen}
      on.change={on.choose(value)}
    >
      <option value="{unknown}">"?"</option>
      for at, choice in choices key at { <option value="{at}">{choice}</option> }
    </select>
  </label>
}
