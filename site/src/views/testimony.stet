// One memory on a clerk's card, marked by how it compares with the player's entries.
import icons { Icon }
import ../cast { Clerk }
import ../rules/marking { Mark }
import ../rules/memory { Memory }
import ../state/desk
import ../state/porter
import ../wording

// `position` is the memory's place in the case's list.
pub view Testimony(memory: Memory, position: Int) {
  live is_cited = porter.advice is some(:lead(step, _)) and step.cited.has(position)
  live mark = desk.marks[position]

  <li class="memory {@mark.name}" class.cited={@is_cited}>
    <span class="mark" role="img" aria-label={description(@mark)}>
      match @mark {
        :open => <Icon name={icons.circle_dashed}/>
        :fits => <Icon name={icons.check}/>
        :clashes => <Icon name={icons.x}/>
      }
    </span>
    <q><WithNames text={wording.testimony(memory)}/></q>
  </li>
}

table description(mark: Mark) -> Str {
  :open    => "Not yet accounted for"
  :fits    => "Fits your entries"
  :clashes => "Contradicts your entries"
}

// Shows each clerk's name in the color of their coat.
pub view WithNames(text: Text) {
  for at, word in text.split(' ').list() key at {
    if at > 0 { " " }
    if Clerk.all.first_where(it => word.starts_with(it.title)) is some(who) {
      <b style.color={who.coat}>{word}</b>
    } else {
      {word}
    }
  }
}
