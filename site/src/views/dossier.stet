// The case's papers: what happened, how far the player has got, and a card for each clerk.
import ../state/address
import ../state/desk
import ../state/porter
import ../wording
import ./case_bar { CaseBar }
import ./closing { Closing }
import ./hint_slip { HintSlip }
import ./index_card { IndexCard }
import ./toolbar { Toolbar }

pub view Dossier() {
  live clerk_count = desk.office.clerk_count()

  <section class="dossier" aria-label="The case">
    <CaseBar/>
    <p class="brief">
      "Between " <b>"9:00 and {wording.time(desk.office.last_boarding)}"</b>
      ", {@clerk_count} clerks stepped into the paternoster. Its cars move one place a minute and "
      "hold two at most. Whoever misses their floor stays aboard until it comes around again. "
      "Who took which car, when, and where to?"
    </p>
    <Toolbar/>
    <div class="cards">
      for clerk in 0..@clerk_count { <IndexCard clerk={clerk}/> }
    </div>
    <div class="slips" tabindex="-1" aria-live="polite">
      if porter.advice is some(found) { <HintSlip found={found}/> }
      if desk.is_solved { <Closing key={address.id.slug()}/> }
    </div>
  </section>
}
