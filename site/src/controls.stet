// The bar below the market, from which the player fans.
import icons { Icon }
import ./play

pub view Controls() {
  <footer class="controls">
    <div class="aim">
      <div>"Strength " <b>"{play.sweeps.player.power}"</b></div>
      <small>{bearing(play.sweeps.player.angle)}</small>
    </div>
    <button class="primary fan" aria-disabled={not play.is_aiming} on.click={play.fan()}>
      <Icon name={icons.wind}/>
      "Fan"
    </button>
  </footer>
}

// The player's cook faces east, into the market.
fn bearing(angle: F64) -> Text {
  degrees = angle.to_degrees().round().to_int_clamped()
  if degrees == 0 { return "straight ahead" }
  if degrees < 0 { "{-degrees}° left" } else { "{degrees}° right" }
}
