// The keyboard's shortcuts.
import widgets/shortcuts { Command }
import ./collection
import ./comparing
import ./visitor

pub type Shortcut = left | right | up | down | zoom_in | zoom_out | hint | compare | album

pub const commands: List<Command<Shortcut>> = [
  Command { id: Shortcut.left, label: "Turn left", keys: "left" },
  Command { id: Shortcut.right, label: "Turn right", keys: "right" },
  Command { id: Shortcut.up, label: "Look up", keys: "up" },
  Command { id: Shortcut.down, label: "Look down", keys: "down" },
  Command { id: Shortcut.zoom_in, label: "Zoom in", keys: "plus" },
  Command { id: Shortcut.zoom_out, label: "Zoom out", keys: "-" },
  Command { id: Shortcut.hint, label: "Take a hint", keys: "h" },
  Command { id: Shortcut.compare, label: "Compare all four eyes", keys: "c" },
  Command { id: Shortcut.album, label: "Open the album", keys: "a" },
]

var listener = shortcuts.Listener()

pub fn press(event: KeyEvent) {
  // On many keyboards + shares a key with =, and it should work with Shift or without.
  is_plus_key = shortcuts.keys_of(event) is some("=" | "shift+plus")
  if is_plus_key { visitor.zoom_in() }
  shortcut = @listener.press(event, commands) else return
  match shortcut {
    :left => visitor.turn(-1, 0)
    :right => visitor.turn(1, 0)
    :up => visitor.turn(0, 1)
    :down => visitor.turn(0, -1)
    :zoom_in => visitor.zoom_in()
    :zoom_out => visitor.zoom_out()
    :hint => visitor.take_hint()
    :compare => comparing.open()
    :album => collection.open(:whole)
  }
}
