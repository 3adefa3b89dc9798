// The report that closes a case.
import icons { Icon }
import ../state/address
import ../state/desk
import ../state/dial
import ../wording
import ./testimony { WithNames }

pub view Closing() {
  var is_put_away = false

  if @is_put_away { return }

  <div class="closing">
    <strong class="stamp">"Case closed"</strong>
    <div class="report">
      <p><WithNames text={wording.findings(desk.office, desk.puzzle.answer)}/></p>
      <div class="row">
        <button on.click={dial.replay()}>"Watch the morning"</button>
        <button class="primary" on.click={address.open(address.id.plus(1))}>
          "Open the next case"
        </button>
      </div>
    </div>
    <button class="icon ghost away" aria-label="Put the report away" on.click={@is_put_away = true}>
      <Icon name={icons.x}/>
    </button>
  </div>
}
