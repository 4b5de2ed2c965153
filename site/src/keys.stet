// The keyboard's shortcuts.
import widgets/shortcuts { Command, Listener }
import ./board/camera
import ./board/editor
import ./board/pointer
import ./document

pub type Action = add | delete | cancel | undo | redo

pub const commands: List<Command<Action>> = [
  Command { id: :add, label: "Add a variable", keys: "n" },
  Command { id: :delete, label: "Delete what's selected", keys: "delete" },
  Command { id: :cancel, label: "Cancel a drag or a selection", keys: "escape" },
  Command { id: :undo, label: "Undo", keys: "mod+z" },
  Command { id: :redo, label: "Redo", keys: "mod+shift+z" },
]

// What people with other keyboards expect to work too.
const aliases: List<Command<Action>> = [
  Command { id: :delete, label: "Delete", keys: "backspace" },
  Command { id: :redo, label: "Redo", keys: "mod+y" },
]

var listener = Listener()

pub fn press(event: KeyEvent) {
  wanted = @listener.press(event, commands + aliases) else return

  // Any of these could take away the variable that's being dragged.
  pointer.abandon()
  editor.finish_typing()
  match wanted {
    :add => editor.add_variable(camera.middle)
    :delete => editor.delete_active()
    :cancel => editor.activate(:nothing)
    :undo => document.undo()
    :redo => document.redo()
  }
}
