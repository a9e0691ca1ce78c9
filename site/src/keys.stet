// The keyboard's shortcuts.
import widgets/shortcuts { Command, Listener }
import ./aiming
import ./presses

pub type Shortcut = left | right | harder | softer | pepper | fan

pub const commands: List<Command<Shortcut>> = [
  Command { id: :left, label: "Aim left", keys: "left" },
  Command { id: :right, label: "Aim right", keys: "right" },
  Command { id: :harder, label: "Harder", keys: "up" },
  Command { id: :softer, label: "Softer", keys: "down" },
  Command { id: :pepper, label: "Add a pepper", keys: "p" },
  Command { id: :fan, label: "Set or sweep the fan", keys: "f" },
]

var listener = Listener()

pub fn press(event: KeyEvent) {
  shortcut = @listener.press(event, commands) else return
  is_spending = shortcut is :pepper | :fan
  counts = if is_spending { presses.key_may_spend(event) } else { presses.key_may_aim(event) }
  if not counts { return }
  match shortcut {
    :left => aiming.nudge(-3.0, 0)
    :right => aiming.nudge(3.0, 0)
    :harder => aiming.nudge(0.0, 5)
    :softer => aiming.nudge(0.0, -5)
    :pepper => aiming.toggle_pepper()
    :fan => aiming.fan()
  }
}
