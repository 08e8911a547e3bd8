// The keyboard's shortcuts, and the switches that say what the page is showing.
import widgets/shortcuts { Command }
import ./camera
import ./document
import ./dragging
import ./editor

pub type Action =
  | add_state
  | add_arrow
  | start_here
  | rename_event
  | unbend
  | delete
  | let_go
  | undo
  | redo
  | fit
  | help

pub const all: List<Command<Action>> = [
  Command { id: Action.add_state, label: "Add a state", keys: "s" },
  Command { id: Action.add_arrow, label: "Add an arrow", keys: "a" },
  Command { id: Action.start_here, label: "Start here, at the selected state", keys: "h" },
  Command { id: Action.rename_event, label: "Rename the selected arrow's event", keys: "r" },
  Command { id: Action.unbend, label: "Unbend the selected arrow", keys: "u" },
  Command { id: Action.delete, label: "Delete what's selected", keys: "delete" },
  Command { id: Action.let_go, label: "Let go of a drag or a selection", keys: "escape" },
  Command { id: Action.undo, label: "Undo", keys: "mod+z" },
  Command { id: Action.redo, label: "Redo", keys: "mod+shift+z" },
  Command { id: Action.fit, label: "Fit to window", keys: "f" },
  Command { id: Action.help, label: "Help", keys: "?" },
]

// A Mac's Delete key is everyone else's Backspace.
const mac_delete = Command { id: Action.delete, label: "", keys: "backspace" }

var listener = shortcuts.Listener()
pub var shows_table = false
pub var shows_help = false

pub fn show_table(is_shown: Bool) {
  @shows_table = is_shown
  editor.select(none)
}

pub fn show_help(is_shown: Bool) { @shows_help = is_shown }

pub fn press(key: KeyEvent) {
  chosen = @listener.press(key, all + [mac_delete]) else return
  dragging.abandon()
  selected = if @shows_table { none } else { editor.selected }
  match chosen {
    :add_state => editor.begin_state()
    :add_arrow => editor.begin_arrow()
    :start_here => if selected is some(:state(id)) { editor.set_start(id) }
    :rename_event => if selected is some(:arrow(id)) { editor.begin_renaming_event(id) }
    :unbend => if selected is some(:arrow(id)) { editor.unbend(id) }
    :delete => if selected is some(piece) { editor.remove(piece) }
    :let_go => editor.select(none)
    :undo => document.undo()
    :redo => document.redo()
    :fit => camera.fit()
    :help => show_help(true)
  }
}
