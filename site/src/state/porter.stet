// The porter gives hints: first where to look, and only when asked again, the answer.
import ../cast
import ../rules/hint { Hint }
import ./address
import ./desk
import ./edits

var is_asked = false
pub var is_revealed = false

pub live advice: Hint? = if @is_asked { hint.next(desk.puzzle, desk.cards) } else { none }

pub fn ask() {
  @is_asked = true
  found = @advice else return
  Window.scroll_into_view("card-{cast.member(found.clerk()).name}")
}

pub fn explain() { @is_revealed = true }

pub fn dismiss() {
  @is_asked = false
  @is_revealed = false
}

pub fn follow() {
  found = @advice else return
  (clerk, card) = (found.clerk(), found.followed(desk.puzzle, desk.cards))
  dismiss()
  edits.replace_card(clerk, card)
}

// Otherwise one hint would be followed by the next, unasked.
task withdraw {
  restart on address.id, desk.cards

  dismiss()
}
