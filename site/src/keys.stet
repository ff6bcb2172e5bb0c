// The keyboard. One list of commands feeds both the keys and the help.
import widgets/shortcuts { Command }
import ./drags
import ./edits
import ./history
import ./mill
import ./pick

pub type Key =
  | nudge(across: Int, down: Int)
  | grow(across: Int, down: Int)
  | roll(degrees: Int)
  | turn
  | split
  | duplicate
  | remove
  | next
  | let_go
  | undo
  | redo

pub const commands: List<Command<Key>> = [
  Command { id: :nudge(-1, 0), label: "Move left", keys: "left" },
  Command { id: :nudge(1, 0), label: "Move right", keys: "right" },
  Command { id: :nudge(0, -1), label: "Move up", keys: "up" },
  Command { id: :nudge(0, 1), label: "Move down", keys: "down" },
  Command { id: :grow(-1, 0), label: "Narrower", keys: "shift+left" },
  Command { id: :grow(1, 0), label: "Wider", keys: "shift+right" },
  Command { id: :grow(0, -1), label: "Less tall", keys: "shift+up" },
  Command { id: :grow(0, 1), label: "Taller", keys: "shift+down" },
  Command { id: :roll(-1), label: "Roll left", keys: "[" },
  Command { id: :roll(1), label: "Roll right", keys: "]" },
  Command { id: :turn, label: "Turn the board", keys: "t" },
  Command { id: :split, label: "Split the board", keys: "s" },
  Command { id: :duplicate, label: "Copy the board", keys: "c" },
  Command { id: :remove, label: "Remove the board", keys: "delete" },
  Command { id: :remove, label: "Remove the board", keys: "backspace" },
  Command { id: :next, label: "Pick the next board", keys: "n" },
  Command { id: :let_go, label: "Put the board down", keys: "escape" },
  Command { id: :undo, label: "Undo", keys: "mod+z" },
  Command { id: :redo, label: "Redo", keys: "mod+shift+z" },
]

var listener = shortcuts.Listener()

// With no board picked, the arrows are left to scroll the page.
live usable = commands.filter(command => {
  pick.index is not none or command.id is not (:nudge(_, _) | :grow(_, _))
})

pub fn press(event: KeyEvent) {
  if mill.is_sawn { return }
  key = @listener.press(event, @usable) else return

  // A key in the middle of a drag only calls the drag off.
  if drags.is_under_way { drags.cancel() } else { run(key) }
}

fn run(key: Key) {
  match key {
    :nudge(across, down) => edits.nudge(across, down)
    :grow(across, down) => if pick.piece?.board is some(board) {
      edits.resize(board.width + across, board.height + down)
    }
    :roll(degrees) => edits.roll_by(degrees)
    :turn => edits.turn()
    :split => edits.split()
    :duplicate => edits.duplicate()
    :remove => edits.remove()
    :next => pick.next()
    :let_go => pick.set(none)
    :undo => history.go_back()
    :redo => history.go_forward()
  }
}

// A slider that has the focus needs the arrows for itself.
pub fn keep_arrows(event: KeyEvent) {
  if event.key.starts_with("Arrow") { event.stop_propagation() }
}
