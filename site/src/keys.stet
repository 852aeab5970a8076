// The keyboard shortcuts.
import widgets/shortcuts { Command }
import ./desk
import ./review
import ./screens

pub type Action = undo | redo | approve | decline | next | previous

const everywhere: List<Command<Action>> = [
  Command { id: Action.undo, label: "Undo", keys: "mod+z" },
  Command { id: Action.redo, label: "Redo", keys: "mod+shift+z" },
]

const in_queue: List<Command<Action>> = [
  Command { id: Action.approve, label: "Approve the selected days", keys: "a" },
  Command { id: Action.decline, label: "Decline", keys: "d" },
  Command { id: Action.next, label: "Next request", keys: "j" },
  Command { id: Action.previous, label: "Previous request", keys: "k" },
]

pub live commands = if screens.showing is :queue { in_queue + everywhere } else { everywhere }

// A key that's held down mustn't decide requests that nobody has looked at.
pub fn run(chosen: Action, is_held: Bool) {
  match chosen {
    :undo => desk.undo()
    :redo => desk.redo()
    :approve => if not is_held { review.approve() }
    :decline => if not is_held { review.decline() }
    :next => review.step(1)
    :previous => review.step(-1)
  }
}
