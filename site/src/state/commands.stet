// The keyboard's shortcuts, and the help that lists them.
import widgets/shortcuts { Command }
import ./dial
import ./edits
import ./porter

pub type Action = earlier | later | play | hint | undo | redo

// These work in a card's fields too, so none is a key that's needed to type one of their choices.
pub const all: List<Command<Action>> = [
  Command { id: Action.earlier, label: "Turn back a minute", keys: "<" },
  Command { id: Action.later, label: "Turn on a minute", keys: ">" },
  Command { id: Action.play, label: "Play or pause", keys: "p" },
  Command { id: Action.hint, label: "Ask for a hint", keys: "!" },
  Command { id: Action.undo, label: "Undo", keys: "mod+z" },
  Command { id: Action.redo, label: "Redo", keys: "mod+shift+z" },
]

pub var is_help_open = false

pub fn open_help() { @is_help_open = true }

pub fn close_help() { @is_help_open = false }

pub fn run(command: Action) {
  match command {
    :earlier => dial.turn_to(dial.tick - 1)
    :later => dial.turn_to(dial.tick + 1)
    :play => dial.play_or_pause()
    :hint => porter.ask()
    :undo => edits.undo()
    :redo => edits.redo()
  }
}
