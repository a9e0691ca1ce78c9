// The card that's shown when the market closes: a result, or a match's half time.
import browser
import widgets/dialog { Dialog }
import ./address
import ./play
import ./presses
import ./rules/arrivals { crowd_size }
import ./rules/game { turns_in_a_day }
import ./rules/market { Market }
import ./rules/player { Player }
import ./rules/score { Score, last_orders_in, sales_on_turn }
import ./stars { Stars }
import ./tally { Tally }
import ./words

pub view Closing(on.close) {
  if play.contest is some(contest) {
    if contest.first_day is some(first_day) {
      <MatchResult
        days={[first_day, play.score]}
        totals={contest.totals(play.game)}
        on.close={on.close()}
      />
    } else {
      <HalfTime score={play.score} on.close={on.close()}/>
    }
  } else {
    <SoloResult score={play.score} on.close={on.close()}/>
  }
}

view SoloResult(score: Score, on.close) {
  <Dialog class="closing" aria-label="The market has closed" on.close={on.close()}>
    <div class="outcome">
      <div class="prize"><Stars lead={score.lead()}/></div>
      <h2>{words.verdict(score.leader(), play.game.market)}</h2>
      <p class="tally"><Tally score={score}/></p>
    </div>
    <p class="remark">"“{words.parting_words(play.game.market, score.leader())}”"</p>
    <Takings/>
    <LastOrders/>
    <p class="footnote">
      "{score.hungry()} of {crowd_size} went home hungry. "
      {words.next_star(score.lead())}
    </p>
    <WhatNext/>
    <Challenge/>
  </Dialog>
}

// Each sweep's sales, as a pair of bars.
view Takings() {
  live turns = List.filled_by(turns_in_a_day, turn => sales_on_turn(play.game, play.lineup, turn))
  live tallest = max(@turns.map(sales => max(sales.orange, sales.blue)).max() else 0, 1)

  <figure>
    <ol class="takings">
      for turn, sales in @turns key turn {
        <li>
          for player in Player.all {
            <div class="bar {player.name}">
              "{sales.of(player)}"
              <i style.height="{48 * sales.of(player) / @tallest}px"></i>
            </div>
          }
        </li>
      }
    </ol>
    <figcaption>"Plates sold on each sweep, yours first"</figcaption>
  </figure>
}

view LastOrders() {
  <p class="last-orders">{words.last_orders(last_orders_in(play.game, play.lineup))}</p>
}

view WhatNext() {
  live market = play.game.market
  live has_won = play.score.leader() == :orange
  live onward = if @has_won { Market.all.get(Int(@market) + 1) } else { none }

  <div class="choices">
    <Choice is_main={not @has_won} on.choose={play.try_crowd_again()}>
      "Try this crowd again"
    </Choice>
    <Choice is_main={@has_won and @onward is none} on.choose={play.start(@market)}>
      "New crowd"
    </Choice>
    if @onward is some(next) {
      <Choice is_main={true} on.choose={play.start(next)}>"On to {next.city}"</Choice>
    }
  </div>
}

view HalfTime(score: Score, on.close) {
  <Dialog class="closing" aria-label="Half time" on.close={on.close()}>
    <div class="outcome">
      <h2>"Half time"</h2>
      <p class="tally"><Tally score={score} has_names={true}/></p>
    </div>
    <LastOrders/>
    <p>"Day 1 is over, with {words.hungry(score)}."</p>
    <p class="footnote">"Day 2 has the same crowd, and each of you takes the other's end."</p>
    <div class="choices">
      <Choice is_main={true} on.choose={play.swap_ends()}>"Swap ends"</Choice>
    </div>
  </Dialog>
}

view MatchResult(days: [Score], totals: Score, on.close) {
  <Dialog class="closing" aria-label="The match is over" on.close={on.close()}>
    <div class="outcome">
      <h2>{words.match_verdict(totals.leader())}</h2>
      <p class="tally"><Tally score={totals} has_names={true}/></p>
    </div>
    <ol class="days">
      for i, day in days key i {
        <li>"Day {i + 1}: " <Tally score={day}/> ", with {words.hungry(day)}"</li>
      }
    </ol>
    <div class="choices">
      <Choice is_main={false} on.choose={play.try_crowd_again()}>"Try this crowd again"</Choice>
      <Choice is_main={true} on.choose={play.start(play.game.market, as_match: true)}>
        "Rematch"
      </Choice>
    </div>
  </Dialog>
}

view Choice(is_main: Bool, children: view(), on.choose) {
  <button
    class.primary={is_main}
    autofocus={is_main}
    on.keydown={presses.ignore_held_key(event)}
    on.click={on.choose()}
  >
    children()
  </button>
}

// The notice is part of the card, so it can't outlast it and lie over the next game.
view Challenge() {
  var notice: Text? = none

  action copy_link() {
    restart if running

    link = "{window.location.origin}{window.location.pathname}{address.query}"
    is_copied = await Clipboard.write(link)
    @notice = if is_copied { "Link copied." } else { "Send them this link: {link}" }
    Window.scroll_into_view("notice")
    if is_copied {
      await sleep(5s)
      @notice = ""
    }
  }

  <p><button class="link" on.click={copy_link()}>"Challenge a friend to this crowd"</button></p>
  <div id="notice" role="status" class.used={@notice is not none}>{@notice else ""}</div>
}
