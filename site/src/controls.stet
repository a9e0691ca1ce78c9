// The bar below the market, from which the player fans. In a match, it's for whoever's turn it is.
import icons { Icon }
import ./play { Instant }
import ./rules/air { pepper_boost }
import ./rules/end { End }
import ./rules/reserves { energy_per_turn, full_energy }
import ./words

pub view Controls(on.show_result) {
  live player = play.lineup.player_at(play.end_to_aim)
  live sweep = play.sweeps.of(play.end_to_aim)
  live others_sweep = play.sweeps.of(play.end_to_aim.opposite())

  <footer class={if not play.is_closed { @player.name }}>
    <div class="clock">
      <div><b>{words.turn_title(play.game.turns_taken())}</b></div>
      <small>"{words.time_of_day(play.game.ticks)} in {play.game.market.city}"</small>
    </div>
    <p class="commentary" role="status">
      if play.is_match and play.is_aiming { <b id="turn">"{@player.title}'s turn"</b> " " }
      {words.commentary(play.game, play.contest, play.lineup, @others_sweep)}
    </p>
    // This keeps its room after closing, so that the other controls stay where they are.
    <div class="aim">
      if not play.is_closed {
        <div><b>"Strength {@sweep.power}"</b></div>
        <small>{words.bearing(play.end_to_aim, @sweep.angle)}</small>
      }
    </div>
    // After closing it's nobody's turn, so in a match these would have no owner.
    if not (play.is_match and play.is_closed) {
      <Energy/>
      <TurnButton
        class="pepper"
        data-tip="Makes this sweep smell {pepper_boost} times as strong"
        data-tip-keys="P"
        aria-pressed={@sweep.has_pepper}
        aria-disabled={not play.can_add_pepper}
        on.press={play.toggle_pepper()}
      >
        <Icon name={icons.flame}/>
        "Pepper ×{play.reserves.peppers}"
      </TurnButton>
    }
    if play.is_closed {
      <button id="show-result" class="primary fan" on.click={on.show_result()}>
        if play.is_half_time { "Half time" } else { "Result" }
      </button>
    } else {
      <FanButton/>
    }
  </footer>
}

view FanButton() {
  <TurnButton
    // Each player gets a button of their own, so that the page drops a double tap's second half.
    owner={play.end_to_aim}
    class="primary fan"
    autofocus
    aria-describedby={if play.is_match and play.is_aiming { "turn" }}
    aria-disabled={not play.is_aiming}
    on.press={if not (play.is_match and value.click_count > 1) { play.fan() }}
  >
    <Icon name={icons.wind}/>
    if play.is_setting { "Set" } else { "Fan" }
  </TurnButton>
}

// A button that ignores a press unless it begins and ends on the same turn. Each pointer is timed
// apart from the others and the keys, so that a fresh press doesn't excuse one that's held over.
// It's replaced by a new button when its `owner` changes.
view TurnButton(owner: End? = none, children: view(), on.press: PointerEvent, ...button) {
  var pointers_down_at = Map<Int, Instant>()

  // A screen reader can click without pressing first, which leaves these none.
  var last_pointer: Int? = none
  var key_down_at: Instant? = none

  fn click(event: PointerEvent) {
    is_held_over = if event.click_count > 0 {
      @last_pointer.take() is some(id) and @pointers_down_at.swap_remove(id) != play.instant
    } else {
      @key_down_at.take() is some(began) and began != play.instant
    }

    if not is_held_over { on.press(event) }
  }

  <button
    ...
    key={owner}
    on.pointerdown={
      @pointers_down_at[event.id] = play.instant
      @last_pointer = event.id
    }
    on.pointerup={@last_pointer = event.id}
    on.mouseleave={@last_pointer = none}
    on.keydown={
      if event.key is not " " | "Enter" { return }
      if event.repeat { event.prevent_default() } else { @key_down_at = play.instant }
    }
    on.blur={@key_down_at = none}
    on.click={click(event)}
  >
    children()
  </button>
}

// The bright end of the bar is what this sweep will use up.
view Energy() {
  live energy = play.reserves.energy
  live cost = if play.is_closed { 0 } else { play.sweeps.of(play.end_to_aim).power }
  live tip = "A sweep costs its strength, and then you get {energy_per_turn} back"

  <div class="energy" data-tip={if not play.is_closed { @tip }}>
    <b>"Energy {@energy}"</b>
    <div class="energy-bar" aria-hidden="true">
      <i class="kept" style.width="{100 * (@energy - @cost) / full_energy}%"></i>
      if not play.is_closed {
        <i class="spent" style.width="{100 * @cost / full_energy}%"></i>
      }
    </div>
  </div>
}
