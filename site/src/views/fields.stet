// The boarding time, car and destination on a clerk's card.
import ../cast
import ../rules/ledger { Field }
import ../state/desk
import ../state/dial
import ../wording

pub view Fields(clerk: Int) {
  <div class="fields">
    for field in Field.all { <Picker clerk={clerk} field={field}/> }
  </div>
}

pub table title(field: Field) -> Str {
  :time        => "Time"
  :car         => "Car"
  :destination => "Destination"
}

// A field's value is a position among its choices, or this while it's blank.
const unknown = -1

view Picker(clerk: Int, field: Field) {
  live choices = ledger.choices(desk.office, clerk, field)
  live chosen: Int = @choices.find_where(it => desk.entries[clerk].is_written(it)) else unknown

  fn choose(at: Int) {
    if at == unknown { return desk.erase(clerk, field) }
    choice = @choices[at]
    desk.write(clerk, [choice])

    // The loop turns to the chosen time, to show which two cars are at the door.
    if choice is :time(tick) { dial.turn_to(tick) }
  }

  <label>
    {title(field)}
    <select
      aria-label="{cast.name(clerk)}'s {field.name}"
      class.blank={@chosen == unknown}
      value={@chosen}
      on.change={choose(value)}
    >
      <option value="{unknown}">"?"</option>
      for at, choice in @choices key at { <option value="{at}">{wording.choice(choice)}</option> }
    </select>
  </label>
}
