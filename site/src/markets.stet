// The list of markets to choose from.
import browser
import widgets/dialog { Dialog }
import ./best_wins
import ./leaving
import ./picture/scene { keep_thumbnail }
import ./play
import ./rules/market { Market }
import ./stars { Stars }
import ./words

pub view Markets(on.close) {
  var as_match = play.is_match

  <Dialog class="markets" aria-label="Choose a market" on.close={on.close()}>
    <header>
      <h2>"Choose a market"</h2>
      <button class="ghost" on.click={on.close()}>"Close"</button>
    </header>
    if leaving.is_under_way {
      <p class="caution">"Choosing one ends the game that you're playing."</p>
    }
    <fieldset aria-label="Players">
      for (is_match, label) in [(false, "One player"), (true, "Two players")] key label {
        <label>
          <input
            type="radio"
            name="players"
            checked={@as_match == is_match}
            on.change={@as_match = is_match}
          />
          {label}
        </label>
      }
    </fieldset>
    <ul>
      for market in Market.all {
        <li>
          <MarketCard
            market={market}
            has_rival={not @as_match}
            on.choose={
              play.start(market, as_match: @as_match)
              on.close()
            }
          />
        </li>
      }
    </ul>
  </Dialog>
}

view MarketCard(market: Market, has_rival: Bool, on.choose) {
  live best_lead = best_wins.lead_at(market)

  <button class="plain {market.name}" on.click={on.choose()}>
    <canvas aria-hidden="true" on.mount={await keep_thumbnail(element, market)}></canvas>
    <b>"{market.title}, {market.city}"</b>
    <small>
      {words.introduction(market)} " "
      <span class.unseen={not has_rival}>{words.rivals_way(market)}</span>
    </small>
    <small class="best">
      <Stars lead={@best_lead}/>
      if @best_lead > 0 { "Won by {@best_lead}" } else { "Not won yet" }
    </small>
  </button>
}
