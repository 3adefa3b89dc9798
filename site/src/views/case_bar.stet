// Chooses a level, and a case within it.
import icons { Icon }
import ../case_id { CaseId }
import ../rules/level { Level }
import ../state/address

pub view CaseBar() {
  <header class="case-bar">
    <div class="pager">
      <button
        class="icon ghost"
        aria-label="Previous case"
        on.click={address.open(address.id.plus(-1))}
      >
        <Icon name={icons.chevron_left}/>
      </button>
      <h2>"Case {address.id.number}"</h2>
      <button class="icon ghost" aria-label="Next case" on.click={address.open(address.id.plus(1))}>
        <Icon name={icons.chevron_right}/>
      </button>
    </div>
    <div class="segmented" role="group" aria-label="Difficulty">
      for level in Level.all {
        <button
          aria-pressed={level == address.id.level}
          on.click={address.open(CaseId { ..address.id, level: level })}
        >
          {level.title}
        </button>
      }
    </div>
  </header>
}
