// What's below the market until the player joins in.
import ./play

pub view Welcome() {
  <footer>
    <p>
      <b>"Two cooks, one hungry market. "</b>
      "Fan the smell of your jollof rice down the alleys, and shoppers will follow their noses. "
      "Sell more plates than your rival before closing."
    </p>
    <div class="ways-in">
      <button class="primary" autofocus on.click={play.start(play.game.market)}>
        "Start cooking"
      </button>
      <button on.click={play.start(play.game.market, as_match: true)}>"Two players"</button>
    </div>
  </footer>
}
