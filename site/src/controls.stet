// The bar below the market, from which the player fans. In a match, it's for whoever's turn it is.
import icons { Icon }
import ./aiming
import ./play
import ./presses { TurnButton }
import ./rules/air { pepper_boost }
import ./rules/reserves { energy_per_turn, full_energy }
import ./words

pub view Controls(on.show_result) {
  live others_sweep = aiming.sweeps.of(play.end_to_aim.opposite())

  <footer class={if not play.is_closed { play.player_to_aim.name }}>
    <div class="clock">
      <div><b>{words.turn_title(play.game.turns_taken())}</b></div>
      <small>"{words.time_of_day(play.game.ticks)} in {play.game.market.city}"</small>
    </div>
    <p class="commentary" role="status">
      if play.is_match and play.is_aiming {
        <b id="turn">"{play.player_to_aim.title}'s turn"</b> " "
      }
      {words.commentary(play.game, play.contest, play.lineup, @others_sweep)}
    </p>
    // This keeps its room after closing, so that the other controls stay where they are.
    <div class="aim">
      if not play.is_closed {
        <div><b>"Strength {aiming.own_sweep.power}"</b></div>
        <small>{words.bearing(play.end_to_aim, aiming.own_sweep.angle)}</small>
      }
    </div>
    // After closing it's nobody's turn, so in a match these would have no owner.
    if not (play.is_match and play.is_closed) {
      <Energy/>
      <TurnButton
        class="pepper"
        data-tip="Makes this sweep smell {pepper_boost} times as strong"
        data-tip-keys="P"
        aria-pressed={aiming.own_sweep.has_pepper}
        aria-disabled={not aiming.can_add_pepper}
        on.press={aiming.toggle_pepper()}
      >
        <Icon name={icons.flame}/>
        "Pepper ×{aiming.reserves.peppers}"
      </TurnButton>
    }
    if play.is_closed {
      <button id="show-result" class="primary fan" on.click={on.show_result()}>
        if play.is_half_time { "Half time" } else { "Result" }
      </button>
    } else {
      <FanButton/>
    }
  </footer>
}

view FanButton() {
  <TurnButton
    ends_turn={true}
    class="primary fan"
    autofocus
    aria-describedby={if play.is_match and play.is_aiming { "turn" }}
    aria-disabled={not play.is_aiming}
    on.press={aiming.fan()}
  >
    <Icon name={icons.wind}/>
    if play.is_setting { "Set" } else { "Fan" }
  </TurnButton>
}

// The bright end of the bar is what this sweep will use up.
view Energy() {
  live energy = aiming.reserves.energy
  live cost = if play.is_closed { 0 } else { aiming.own_sweep.power }
  live tip = "A sweep costs its strength, and then you get {energy_per_turn} back"

  <div class="energy" data-tip={if not play.is_closed { @tip }}>
    <b>"Energy {@energy}"</b>
    <div class="energy-bar" aria-hidden="true">
      <i class="kept" style.width="{100 * (@energy - @cost) / full_energy}%"></i>
      if not play.is_closed {
        <i class="spent" style.width="{100 * @cost / full_energy}%"></i>
      }
    </div>
  </div>
}
