// The porter's note.
import icons { Icon }
import ../advice
import ../cast
import ../rules/deduction { Step }
import ../rules/hint { Hint }
import ../rules/journey { Journey }
import ../state/desk
import ../state/porter
import ./testimony { WithNames }

pub view HintSlip(found: Hint) {
  live is_teaser = found is :lead(_, _) and not porter.is_revealed

  <div class="hint">
    <div class="words">
      match found {
        :mistake(clerk, field) => <h3>"{cast.name(clerk)}'s {field.name} isn't right."</h3>
        :wrong_strike(clerk, field) => <h3>
          "{cast.name(clerk)}'s true {field.name} has been struck."
        </h3>
        :lead(step, trail) => <Lead step={step} trail={trail}/>
      }
    </div>
    <div class="row">
      <button on.click={if @is_teaser { porter.explain() } else { porter.follow() }}>
        if @is_teaser {
          "Tell me"
        } else if found is :lead(_, _) {
          "Write it in"
        } else {
          "Rub it out"
        }
      </button>
      <button class="icon ghost" aria-label="Dismiss the hint" on.click={porter.dismiss()}>
        <Icon name={icons.x}/>
      </button>
    </div>
  </div>
}

view Lead(step: Step, trail: List<List<Journey>>) {
  <h3>"You can work out {cast.name(step.clerk)}'s {step.field.name}."</h3>
  if step.cited.is_empty() {
    text = if desk.cards[step.clerk].struck.is_empty() {
      "The card has enough on it already. Turn the loop, and watch floor {desk.office.homes[step.clerk]}."
    } else {
      "The card has enough on it already. See what remains in its notes."
    }

    <Reason text={text} outcome={advice.remaining(step.field, desk.options[step.clerk])}/>
  }
  for at, position in step.cited key at {
    <Reason
      text={advice.gloss(desk.puzzle.memories[position])}
      outcome={advice.remaining(step.field, trail[at])}
    />
  }
}

view Reason(text: Text, outcome: Text) {
  <p>
    <WithNames text={text}/>
    if porter.is_revealed { " " <strong>{outcome}</strong> }
  </p>
}
