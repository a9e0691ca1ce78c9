// Whose press it is. A key, a mouse button, a finger or a pen can still be down when the turn that
// it began in is over, and there are two rules for that:
//
// 1. A held press may go on aiming for the same player on the same day (`Press.may_aim`).
// 2. It never spends a later turn's sweep or pepper (`Press.may_spend`).
//
// A double click or tap is really one press too, so its second half mustn't spend the turn that
// follows its first.
import ./play
import ./rules/player { Player }

// The turn that a press began in. The clock stands still while a cook aims, so a press that began
// while the fans blew has earlier `ticks` than the turn that follows. Every game's clock starts at
// 0, so it takes `game` to tell their first turns apart.
type Press { game: Int, day: Int, player: Player, ticks: Int }

fn fresh_press() -> Press {
  Press {
    game: play.games_begun,
    day: play.day,
    player: play.player_to_aim,
    ticks: play.game.ticks,
  }
}

fn Press.may_aim(self) -> Bool { @day == play.day and @player == play.player_to_aim }
fn Press.may_spend(self) -> Bool { self == fresh_press() }

// The latest press of each key that aims.
var aiming_keys = Map<Text, Press>()

// Call this for each keydown of a key that aims. In a solo game there's nobody else to aim for, so
// a repeat counts even if the key went down unheard, as it does while a dialog is open.
pub fn key_may_aim(event: KeyEvent) -> Bool {
  if not event.repeat { @aiming_keys[event.key] = fresh_press() }
  not play.is_match or @aiming_keys.get(event.key)?.may_aim() == true
}

// A shortcut acts as its key goes down, so only a repeat could reach a later turn.
pub fn key_may_spend(event: KeyEvent) -> Bool { not event.repeat }

// For a button's keydown. A repeat would press a button that got the focus after the key went down,
// such as the other player's Fan, or "Swap ends" on a card that has just opened.
pub fn ignore_held_key(event: KeyEvent) {
  if presses_a_button(event) and event.repeat { event.prevent_default() }
}

fn presses_a_button(event: KeyEvent) -> Bool { event.key is " " | "Enter" }

// A button that spends something of this turn's. `ends_turn` is for one that ends the turn too.
pub view TurnButton(ends_turn: Bool = false, children: view(), on.press, ...button) {
  // Each pointer is kept apart from the others and from the keys, so that a fresh press doesn't
  // excuse one that's held over.
  var pointers = Map<Int, Press>()
  var key_press: Press? = none

  // Not every browser's click names its pointer, so it's taken to be the last to go down or up.
  var last_pointer: Int? = none

  // A screen reader can click without pressing first, and that always counts.
  fn is_held_over(click: PointerEvent) -> Bool {
    if click.click_count == 0 { return @key_press.take()?.may_spend() == false }
    id = @last_pointer.take() else return false
    @pointers.swap_remove(id)?.may_spend() != true
  }

  fn click(event: PointerEvent) {
    // The page only drops a second click for half a second, and a double click can be slower.
    is_for_both_players = ends_turn and play.is_match and event.click_count > 1
    if not is_held_over(event) and not is_for_both_players { on.press() }
  }

  <button
    ...
    // A double tap's clicks aren't always counted. But the page drops its second half if the first
    // has put another button in this one's place, so each end gets a button of its own.
    key={if ends_turn { some(play.end_to_aim) } else { none }}
    on.pointerdown={
      @pointers[event.id] = fresh_press()
      @last_pointer = event.id
    }
    on.pointerup={@last_pointer = event.id}
    on.keydown={
      ignore_held_key(event)
      if presses_a_button(event) and not event.repeat { @key_press = fresh_press() }
    }
    // A press that's abandoned is forgotten, or it would be held against a screen reader's click.
    on.mouseleave={@last_pointer = none}
    on.blur={@key_press = none}
    on.click={click(event)}
  >
    children()
  </button>
}

// A canvas that a mouse can hover over and click, to spend this turn. A finger or a pen can only
// drag over it, to aim.
pub view TurnCanvas(on.hover: PointerEvent, on.leave, on.press, on.aim: PointerEvent, ...canvas) {
  var mouse_press: Press? = none
  var touches = Map<Int, Press>()

  fn begin(event: PointerEvent) {
    if is_mouse(event) {
      @mouse_press = if event.button == 0 { fresh_press() } else { none }
    } else if event.button == 0 {
      @touches[event.id] = fresh_press()
    }

    point(event)
  }

  fn point(event: PointerEvent) {
    if is_mouse(event) {
      on.hover(event)
    } else if @touches.get(event.id)?.may_aim() == true {
      on.aim(event)
    }
  }

  fn release(event: PointerEvent) {
    is_inside = 0.0 <= event.x <= event.width and 0.0 <= event.y <= event.height
    if is_mouse(event) and is_inside and @mouse_press?.may_spend() == true { on.press() }
    forget(event)
  }

  fn forget(event: PointerEvent) {
    if is_mouse(event) { @mouse_press = none } else { @touches.swap_remove(event.id) }
  }

  <canvas
    ...
    on.pointerdown={begin(event)}
    // The first half of a double click may have closed a dialog, or set the other player's sweep.
    // Only this event counts clicks.
    on.mousedown={if event.click_count > 1 { @mouse_press = none }}
    on.pointermove={point(event)}
    on.pointerup={release(event)}
    on.pointercancel={forget(event)}
    on.pointerleave={if is_mouse(event) { on.leave() }}
  ></canvas>
}

fn is_mouse(event: PointerEvent) -> Bool { not event.touch and not event.pen }
