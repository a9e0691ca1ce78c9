// The bar below the market, from which the player fans.
import icons { Icon }
import ./play
import ./rules/air { pepper_boost }
import ./rules/reserves { energy_per_turn, full_energy }
import ./words

pub view Controls(on.show_result) {
  <footer>
    <div class="clock">
      <div><b>{words.turn_title(play.game.turns_taken())}</b></div>
      <small>"{words.time_of_day(play.game.ticks)} in {play.game.market.city}"</small>
    </div>
    <p class="commentary" role="status">{words.commentary(play.game, play.sweeps.rival)}</p>
    // This keeps its room after closing, so that the other controls stay where they are.
    <div class="aim">
      if not play.is_closed {
        <div><b>"Strength {play.sweeps.player.power}"</b></div>
        <small>{words.bearing(play.sweeps.player.angle)}</small>
      }
    </div>
    <Energy/>
    <button
      class="pepper"
      data-tip="Makes this sweep smell {pepper_boost} times as strong"
      data-tip-keys="P"
      aria-pressed={play.sweeps.player.has_pepper}
      aria-disabled={not play.can_add_pepper}
      on.click={play.toggle_pepper()}
    >
      <Icon name={icons.flame}/>
      "Pepper ×{play.game.reserves.player.peppers}"
    </button>
    if play.is_closed {
      <button class="primary fan" on.click={on.show_result()}>"Result"</button>
    } else {
      <FanButton/>
    }
  </footer>
}

view FanButton() {
  // A screen reader can click without pressing first, which leaves this none.
  var pressed_at_tick: Int? = none

  <button
    class="primary fan"
    autofocus
    aria-disabled={not play.is_aiming}
    on.pointerdown={@pressed_at_tick = play.game.ticks}
    on.keydown={
      if event.key is not " " | "Enter" { return }
      if event.repeat { event.prevent_default() } else { @pressed_at_tick = play.game.ticks }
    }
    on.click={play.fan(@pressed_at_tick.take() else play.game.ticks)}
  >
    <Icon name={icons.wind}/>
    "Fan"
  </button>
}

// The bright end of the bar is what this sweep will use up.
view Energy() {
  live energy = play.game.reserves.player.energy
  live cost = if play.is_closed { 0 } else { play.sweeps.player.power }
  live tip = "A sweep costs its strength, and then you get {energy_per_turn} back"

  <div class="energy" data-tip={if not play.is_closed { @tip }}>
    <b>"Energy {@energy}"</b>
    <div class="energy-bar" aria-hidden="true">
      <i class="kept" style.width="{100 * (@energy - @cost) / full_energy}%"></i>
      if not play.is_closed {
        <i class="spent" style.width="{100 * @cost / full_energy}%"></i>
      }
    </div>
  </div>
}
