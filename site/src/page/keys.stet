// The keyboard's shortcuts.
import widgets/shortcuts { Command }
import ./board
import ./yard

type Shortcut = launch | put_down | undo | redo

const commands = [
  Command { id: Shortcut.launch, label: "Launch, or go back to the slip", keys: "l" },
  Command { id: Shortcut.put_down, label: "Put down the tool", keys: "escape" },
  Command { id: Shortcut.undo, label: "Undo", keys: "mod+z" },
  Command { id: Shortcut.redo, label: "Redo", keys: "mod+shift+z" },
]

var listener = shortcuts.Listener()

pub fn press(event: KeyEvent) {
  shortcut = @listener.press(event, commands) else return
  match shortcut {
    :launch => if not event.repeat { yard.launch_or_return() }
    :put_down => board.pick_up(none)
    :undo => if not yard.is_launched { board.step_back() }
    :redo => if not yard.is_launched { board.step_forward() }
  }
}
