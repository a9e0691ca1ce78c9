// The keyboard's shortcuts.
import widgets/shortcuts { Command, Listener }
import ./play { Seat }

pub type Shortcut = left | right | harder | softer | pepper | fan

pub const commands: List<Command<Shortcut>> = [
  Command { id: :left, label: "Aim left", keys: "left" },
  Command { id: :right, label: "Aim right", keys: "right" },
  Command { id: :harder, label: "Harder", keys: "up" },
  Command { id: :softer, label: "Softer", keys: "down" },
  Command { id: :pepper, label: "Add a pepper", keys: "p" },
  Command { id: :fan, label: "Set or sweep the fan", keys: "f" },
]

var listener = Listener()
var pressed_in = Map<Shortcut, Seat>()

pub fn press(event: KeyEvent) {
  shortcut = @listener.press(event, commands) else return

  // A key that one player is holding down mustn't go on to turn the other's aim.
  if not event.repeat { @pressed_in[shortcut] = play.seat }
  if play.is_match and @pressed_in.get(shortcut) != play.seat { return }
  match shortcut {
    :left => play.nudge_aim(-3.0, 0)
    :right => play.nudge_aim(3.0, 0)
    :harder => play.nudge_aim(0.0, 5)
    :softer => play.nudge_aim(0.0, -5)

    // A key that's held down mustn't spend one turn after another.
    :pepper | :fan if event.repeat => return
    :pepper => play.toggle_pepper()
    :fan => play.fan()
  }
}
