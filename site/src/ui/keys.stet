// The whole search can be made from the keyboard.
import extra/gestures { Motion }
import widgets/shortcuts { Command }
import ./moves
import ./viewpoint

// In pixels. It's small enough that the cross can be brought within reach of any point.
const stride = 24.0

pub type Action = west | east | north | south | mark | cast | zoom_in | zoom_out | show_all | hint

pub const commands: List<Command<Action>> = [
  Command { id: :west, label: "Move upstream", keys: "left" },
  Command { id: :east, label: "Move downstream", keys: "right" },
  Command { id: :north, label: "Move north", keys: "up" },
  Command { id: :south, label: "Move south", keys: "down" },
  Command { id: :mark, label: "Mark at the cross", keys: "m" },
  Command { id: :cast, label: "Cast at the cross", keys: "c" },
  Command { id: :zoom_in, label: "Zoom in", keys: "plus" },
  Command { id: :zoom_out, label: "Zoom out", keys: "-" },
  Command { id: :show_all, label: "Show the whole map", keys: "0" },
  Command { id: :hint, label: "Ask for a hint", keys: "h" },
]

// On many keyboards, + shares a key with = and needs Shift.
const synonyms: List<Command<Action>> = [
  Command { id: :zoom_in, label: "Zoom in", keys: "shift+plus" },
  Command { id: :zoom_in, label: "Zoom in", keys: "=" },
]

var listener = shortcuts.Listener()

// The claims in app.stet follow `press`, and can only be proved if this is outside it.
fn action_for(event: KeyEvent) -> Action? { @listener.press(event, commands + synonyms) }

pub fn press(event: KeyEvent) {
  chosen = action_for(event) else return

  // A key that's held goes on moving the glass, but makes only one mark or cast, or asks for one
  // hint.
  if event.repeat and chosen is :mark | :cast | :hint { return }
  match chosen {
    :west => slide(stride, 0.0)
    :east => slide(-stride, 0.0)
    :north => slide(0.0, stride)
    :south => slide(0.0, -stride)
    :mark => moves.tap(viewpoint.aim)
    :cast => moves.cast(viewpoint.aim)
    :zoom_in => viewpoint.zoom(1.5)
    :zoom_out => viewpoint.zoom(1.0 / 1.5)
    :show_all => viewpoint.zoom(0.0)
    :hint => moves.ask_for_hint()
  }
}

fn slide(dx: F64, dy: F64) { viewpoint.nudge(Motion { x: 0.0, y: 0.0, dx, dy }) }
