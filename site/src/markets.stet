// The list of markets to choose from.
import browser
import widgets/dialog { Dialog }
import ./picture/scene { draw_thumbnail }
import ./play
import ./rules/market { Market }
import ./stars { Stars }
import ./words

pub view Markets(on.close) {
  <Dialog class="markets" aria-label="Choose a market" on.close={on.close()}>
    <header>
      <h2>"Choose a market"</h2>
      <button class="ghost" on.click={on.close()}>"Close"</button>
    </header>
    if play.is_under_way {
      <p class="caution">"Choosing one ends the game that you're playing."</p>
    }
    <ul>
      for market in Market.all {
        <li>
          <MarketCard
            market={market}
            on.choose={
              play.start(market)
              on.close()
            }
          />
        </li>
      }
    </ul>
  </Dialog>
}

view MarketCard(market: Market, on.choose) {
  live best_lead = play.records.value.best_lead(market)

  <button class="plain {market.name}" on.click={on.choose()}>
    <canvas aria-hidden="true" on.mount={draw_thumbnail(element, market)}></canvas>
    <b>"{market.title}, {market.city}"</b>
    <small>{words.introduction(market)}</small>
    <small class="best">
      <Stars lead={@best_lead}/>
      if @best_lead > 0 { "Won by {@best_lead}" } else { "Not won yet" }
    </small>
  </button>
}
