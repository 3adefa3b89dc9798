// A clerk's index card, with their memories, the three fields to fill in and the player's notes.
import ../cast
import ../rules/objection
import ../state/address
import ../state/desk
import ../state/escort
import ../wording
import ./fields { Fields }
import ./figure { Portrait }
import ./pencil_notes { PencilNotes }
import ./testimony { Testimony }

pub view IndexCard(clerk: Int) {
  live objected = objection.to_card(desk.office, desk.cards, clerk)
  live ride = desk.settled[clerk]

  who = cast.member(clerk)

  <article
    class="index-card"
    id="card-{who.name}"
    style.--coat={who.coat}
    aria-label={who.title}
    class.picked={escort.picked == clerk}
    tabindex="-1"
    on.focusin={escort.pick(clerk)}
  >
    <header>
      <Portrait clerk={clerk} is_alarmed={@ride is some(it) and it.destination.is_missed}/>
      <div>
        <h3>{who.title}</h3>
        <p class="route">{wording.route(desk.office, clerk, @ride)}</p>
      </div>
    </header>
    <ul>
      for at, memory in desk.puzzle.memories if memory.teller == clerk key at {
        <Testimony memory={memory} position={at}/>
      }
    </ul>
    <Fields clerk={clerk}/>
    <PencilNotes key={address.id.slug()} clerk={clerk}>
      <div role="status">
        if @objected is some(found) {
          <p class="objection">{wording.objection(desk.office, clerk, found)}</p>
        }
      </div>
    </PencilNotes>
  </article>
}
