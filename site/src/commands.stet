// The keyboard's shortcuts.
import widgets/shortcuts { Command }
import ./review
import ./viewing

pub type Order = blink | align | next | previous | choose | accept | close | undo | redo | help

pub const all: List<Command<Order>> = [
  Command { id: :blink, label: "Start or stop blinking", keys: "b" },
  Command { id: :align, label: "Remove the offset, or put it back", keys: "o" },
  Command { id: :next, label: "Next group", keys: "n" },
  Command { id: :previous, label: "Previous group", keys: "p" },
  Command { id: :choose, label: "Try the next reading", keys: "r" },
  Command { id: :accept, label: "Accept the reading", keys: "a" },
  Command { id: :close, label: "Back to the queue", keys: "escape" },
  Command { id: :undo, label: "Undo", keys: "mod+z" },
  Command { id: :redo, label: "Redo", keys: "mod+shift+z" },
  Command { id: :help, label: "Help", keys: "?" },
]

pub var shows_help = false
var listener = shortcuts.Listener()

// A held key doesn't repeat, or it would accept group after group unseen.
pub fn press(event: KeyEvent) {
  if event.repeat { return }
  order = @listener.press(event, all) else return
  match order {
    :blink => viewing.toggle_blink()
    :align => viewing.toggle_alignment()
    :next => review.open_next()
    :previous => review.open_previous()
    :choose => review.pick_next()
    :accept => review.accept()
    :close => review.close()
    :undo => review.undo()
    :redo => review.redo()
    :help => show_help(true)
  }
}

pub fn show_help(is_shown: Bool) { @shows_help = is_shown }
