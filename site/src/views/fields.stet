// The boarding time, car and destination on a clerk's card.
import ../cast
import ../rules/choice { Choice, Field }
import ../state/desk
import ../state/dial
import ../state/edits
import ../wording

pub view Fields(clerk: Int) {
  <div class="fields">
    for field in Field.all { <Picker clerk={clerk} field={field}/> }
  </div>
}

pub table title(field: Field) -> Str {
  :time        => "Time"
  :car         => "Car"
  :destination => "Destination"
}

// A field's value is a position among its choices, or this while it's blank.
const unknown = -1

view Picker(clerk: Int, field: Field) {
  live choices = field.choices(desk.office, clerk)
  live chosen: Int = @choices.find_where(it => desk.cards[clerk].is_written(it)) else unknown

  // The browser reports a change for each choice that the keys pass, just as for one that's picked.
  // If a key opens the list, the field never hears it come up.
  var is_key_down = false

  fn choose(at: Int) {
    reached: Choice? = if at == unknown { none } else { @choices[at] }
    if @is_key_down {
      edits.key_in(clerk, field, reached)
    } else {
      edits.enter(clerk, field, reached)
    }

    // The loop turns to the chosen time, to show which two cars are at the door.
    if reached is some(:time(tick)) { dial.turn_to(tick) }
  }

  fn leave() {
    @is_key_down = false
    edits.end_typing()
  }

  <label>
    {title(field)}
    <select
      aria-label="{cast.name(clerk)}'s {field.name}"
      class.blank={@chosen == unknown}
      value={@chosen}
      on.change={choose(value)}
      on.keydown={@is_key_down = true}
      on.keyup={@is_key_down = false}
      on.pointerdown={@is_key_down = false}
      on.blur={leave()}
    >
      <option value="{unknown}">"?"</option>
      for at, choice in @choices key at { <option value="{at}">{wording.choice(choice)}</option> }
    </select>
  </label>
}
