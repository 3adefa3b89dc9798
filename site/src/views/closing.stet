// The report that closes a case.
import ../state/desk
import ../state/dial
import ../wording
import ./testimony { WithNames }

pub view Closing() {
  <div class="closing">
    <strong class="stamp">"Case closed"</strong>
    <div class="report">
      <p><WithNames text={wording.findings(desk.office, desk.mystery.answer)}/></p>
      <div class="row">
        <button on.click={dial.replay()}>"Watch the morning"</button>
        <button class="primary" on.click={desk.open(desk.id.plus(1))}>"Open the next case"</button>
      </div>
    </div>
  </div>
}
