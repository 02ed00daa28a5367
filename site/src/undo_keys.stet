// The keys for the workshop's Undo and Redo. They don't go through the listener that hears the
// other shortcuts, since they repeat when held, and work in a field.
import widgets/shortcuts { Command }
import ./screens
import ./workshop

pub type Direction = undo | redo

pub const commands: List<Command<Direction>> = [
  Command { id: :undo, label: "Undo, in the Workshop", keys: "mod+z" },
  Command { id: :redo, label: "Redo, in the Workshop", keys: "mod+shift+z" },
]

// A press that was left to the browser would have it change a field, and so make a new edit. A
// keydown never leaves a dialog, so each one that can open over the workshop has to call this, as
// well as the page.
pub fn hear_key(event: KeyEvent) {
  if screens.current != :workshop { return }
  keys = shortcuts.keys_of(event)
  command = commands.first_where(it => it.keys == keys) else return
  event.prevent_default()
  match command.id {
    :undo => workshop.undo_edit()
    :redo => workshop.redo_edit()
  }
}

// The browser's own Undo and Redo are in its menus too.
pub fn hear_input(event: TextEvent) {
  match event.input_type {
    "historyUndo" => workshop.undo_edit()
    "historyRedo" => workshop.redo_edit()
    else => return
  }

  event.prevent_default()
}
