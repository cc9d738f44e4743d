// What the keyboard's shortcuts do.
import widgets/shortcuts { Command }
import ./document
import ./dragging
import ./edits
import ./workspace

pub type Action = undo | redo | delete | escape

pub const all: List<Command<Action>> = [
  Command { id: :undo, label: "Undo", keys: "mod+z" },
  Command { id: :redo, label: "Redo", keys: "mod+shift+z" },
  Command { id: :delete, label: "Delete the selected wall", keys: "delete" },
  Command { id: :escape, label: "Cancel a drag, or deselect", keys: "escape" },
]

pub fn run(command: Action) {
  match command {
    :undo => document.undo()
    :redo => document.redo()
    :delete => if workspace.selected is some(wall) and workspace.can_move(wall) {
      edits.delete_wall(wall)
    }
    :escape => if dragging.is_dragging { dragging.cancel() } else { workspace.deselect() }
  }
}
