// Chooses a level, and a case within it.
import icons { Icon }
import ../case_id { CaseId }
import ../rules/level { Level }
import ../state/desk

pub view CaseBar() {
  <header class="case-bar">
    <div class="pager">
      <button class="icon ghost" aria-label="Previous case" on.click={desk.open(desk.id.plus(-1))}>
        <Icon name={icons.chevron_left}/>
      </button>
      <h2>"Case {desk.id.number}"</h2>
      <button class="icon ghost" aria-label="Next case" on.click={desk.open(desk.id.plus(1))}>
        <Icon name={icons.chevron_right}/>
      </button>
    </div>
    <div class="segmented" role="group" aria-label="Difficulty">
      for choice in Level.all {
        <button
          aria-pressed={choice == desk.id.level}
          on.click={desk.open(CaseId { ..desk.id, level: choice })}
        >
          {choice.title}
        </button>
      }
    </div>
  </header>
}
