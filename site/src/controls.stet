// The bar below the market, from which the player fans.
import icons { Icon }
import ./play
import ./words

pub view Controls() {
  <footer>
    <div class="clock">
      <div><b>{words.turn_title(play.game.turns_taken())}</b></div>
      <small>"{words.time_of_day(play.game.ticks)}, closes at 9"</small>
    </div>
    <p class="commentary" role="status">{words.commentary(play.game)}</p>
    <div class="aim">
      <div><b>"Strength {play.sweeps.player.power}"</b></div>
      <small>{words.bearing(play.sweeps.player.angle)}</small>
    </div>
    <button class="primary fan" aria-disabled={not play.is_aiming} on.click={play.fan()}>
      <Icon name={icons.wind}/>
      "Fan"
    </button>
  </footer>
}
