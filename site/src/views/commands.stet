// Undo, redo and the other things that have keyboard shortcuts.
import icons { Icon }
import widgets/shortcuts
import ../edits
import ../history
import ../selection

pub type Command = undo | redo | remove

pub const keys: List<shortcuts.Command<Command>> = [
  shortcuts.Command { id: Command.undo, label: "Undo", keys: "mod+z" },
  shortcuts.Command { id: Command.redo, label: "Redo", keys: "mod+shift+z" },
  shortcuts.Command { id: Command.remove, label: "Remove the selected block", keys: "delete" },
]

pub fn run(command: Command) {
  match command {
    :undo => history.step_back()
    :redo => history.step_forward()
    :remove => if selection.selected is some(item) { edits.remove(item.id) }
  }
}

pub view UndoButtons() {
  <button
    class="ghost icon"
    aria-label="Undo"
    data-tip="Undo"
    disabled={not history.can_undo}
    on.click={run(:undo)}
  >
    <Icon name={icons.undo_2}/>
  </button>
  <button
    class="ghost icon"
    aria-label="Redo"
    data-tip="Redo"
    disabled={not history.can_redo}
    on.click={run(:redo)}
  >
    <Icon name={icons.redo_2}/>
  </button>
}
