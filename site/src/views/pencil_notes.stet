// The foot of a clerk's card, where the player strikes off what the clerk can't have done.
import icons { Icon }
import ../cast
import ../rules/choice { Field }
import ../rules/notes { Note }
import ../state/desk
import ../state/edits
import ../wording
import ./fields

// `children` go beside the button, where there's room for two lines. So an objection can come and
// go without moving the choice that's under the player's finger.
pub view PencilNotes(clerk: Int, children: view()) {
  var is_open = false

  <div class="notes">
    <div class="bar">
      <div class="remarks">
        children()
        if not @is_open { <Summary clerk={clerk}/> }
      </div>
      <button
        class="ghost small opener"
        aria-label="{cast.name(clerk)}'s notes"
        aria-expanded={@is_open}
        on.click={@is_open = not @is_open}
      >
        <Icon name={icons.pencil}/>
        "Notes"
      </button>
    </div>
    if @is_open {
      for field in Field.all { <Choices clerk={clerk} field={field}/> }
    }
  </div>
}

view Summary(clerk: Int) {
  card = desk.cards[clerk]

  if card.struck.is_empty() or card.is_complete() { return }

  <p class="summary">
    "Remaining:"
    for field in Field.all if not card.has(field) {
      shown = notes.for_field(desk.office, clerk, card, field)
      remaining = shown.filter(note => note.standing == :remaining).map(note => note.choice)
      <span>{wording.shortlist(field, remaining)}</span>
    }
  </p>
}

view Choices(clerk: Int, field: Field) {
  live shown = notes.for_field(desk.office, clerk, desk.cards[clerk], field)

  // Two rows fit a phone, and put each missed floor under its plain one.
  <fieldset>
    <legend>{fields.title(field)}</legend>
    <div class="choices {field.name}" style.--columns="{@shown.size.ceil_div(2)}">
      for at, note in @shown key at { <ChoiceButton clerk={clerk} note={note}/> }
    </div>
  </fieldset>
}

view ChoiceButton(clerk: Int, note: Note) {
  words = wording.choice(note.choice)

  // To a screen reader, "dimmed" means disabled, and these can still be pressed.
  remark = if note.standing == :dimmed { ", already ruled out" } else { "" }

  <button
    class="choice {note.standing.name}"
    aria-label="Strike {cast.name(clerk)}'s {note.choice.field().name} {words}{remark}"
    aria-pressed={note.standing == :struck}
    on.click={edits.toggle_strike(clerk, note.choice)}
  >
    {words}
  </button>
}
