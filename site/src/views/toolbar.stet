// How far the player has got, and the buttons that act on the whole ledger.
import icons { Icon }
import ../state/commands
import ../state/desk
import ../state/edits
import ../state/porter

pub view Toolbar() {
  live clashes = desk.marks.count(mark => mark == :clashes)

  <div class="toolbar">
    <p class="progress" role="status">
      <span class="tally">
        "{desk.settled_count} of {desk.office.clerk_count()} journeys settled"
      </span>
      if @clashes > 0 {
        " " <strong>"{@clashes.with_noun("memory disagrees", "memories disagree")}"</strong>
      }
    </p>
    <button
      class="icon ghost"
      aria-label="Undo"
      data-tip="Undo"
      disabled={not edits.can_undo}
      on.click={edits.undo()}
    >
      <Icon name={icons.undo_2}/>
    </button>
    <button
      class="icon ghost"
      aria-label="Redo"
      data-tip="Redo"
      disabled={not edits.can_redo}
      on.click={edits.redo()}
    >
      <Icon name={icons.redo_2}/>
    </button>
    <button
      class="icon ghost"
      aria-label="Erase all"
      data-tip="Erase all"
      disabled={desk.is_blank}
      on.click={edits.erase_all()}
    >
      <Icon name={icons.eraser}/>
    </button>
    <button class="ghost" on.click={commands.open_help()}>"Rules"</button>
    <button class="primary" disabled={desk.is_solved} on.click={porter.ask()}>
      <Icon name={icons.concierge_bell}/>
      "Hint"
    </button>
  </div>
}
