// The card that's shown when the market closes: a result, or a match's half time.
import browser
import widgets/dialog { Dialog }
import ./play
import ./rules/arrivals { crowd_size }
import ./rules/end { End }
import ./rules/game { turns_in_a_day }
import ./rules/market { Market }
import ./rules/matches { Score }
import ./rules/player { Player }
import ./stars { Stars }
import ./words

pub view Closing(on.close) {
  if play.contest is some(contest) {
    today = contest.today(play.game)
    if contest.first_day is some(first_day) {
      <MatchResult
        days={[first_day, today]}
        totals={contest.totals(play.game)}
        on.close={on.close()}
      />
    } else {
      <HalfTime score={today} on.close={on.close()}/>
    }
  } else {
    <SoloResult on.close={on.close()}/>
  }
}

view SoloResult(on.close) {
  live mine = play.game.crowd.plates_sold(:near)
  live theirs = play.game.crowd.plates_sold(:far)

  <Dialog class="closing" aria-label="The market has closed" on.close={on.close()}>
    <div class="outcome">
      <div class="prize"><Stars lead={play.game.lead()}/></div>
      <h2>{words.verdict(play.game.leader(), play.game.market)}</h2>
      <p class="tally"><b class="orange">"{@mine}"</b> " to " <b class="blue">"{@theirs}"</b></p>
    </div>
    <p class="remark">"“{words.parting_words(play.game.market, play.game.leader())}”"</p>
    <Takings/>
    <LastOrders/>
    <p class="footnote">
      "{crowd_size - @mine - @theirs} of {crowd_size} went home hungry. "
      {words.next_star(play.game.lead())}
    </p>
    <WhatNext/>
    <Challenge/>
  </Dialog>
}

// Each sweep's sales, as a pair of bars.
view Takings() {
  live turns = List.filled_by(turns_in_a_day, turn => {
    End.all.map(end => play.game.plates_sold_on_turn(end, turn))
  })

  live tallest = max(@turns.flat_map(sales => sales).max() else 0, 1)

  <figure>
    <ol class="takings">
      for turn, sales in @turns key turn {
        <li>
          for i, end in End.all key end {
            <div class="bar {play.lineup.player_at(end).name}">
              "{sales[i]}"
              <i style.height="{48 * sales[i] / @tallest}px"></i>
            </div>
          }
        </li>
      }
    </ol>
    <figcaption>"Plates sold on each sweep, yours first"</figcaption>
  </figure>
}

view LastOrders() {
  live orders = Player.all.map(player => play.game.crowd.last_orders(play.lineup.end_of(player)))

  <p class="last-orders">{words.last_orders(@orders[0], @orders[1])}</p>
}

view WhatNext() {
  live market = play.game.market
  live has_won = play.game.leader() == :near
  live onward = if @has_won { Market.all.get(Int(@market) + 1) } else { none }

  <div class="choices">
    <Choice is_main={not @has_won} on.choose={play.try_crowd_again()}>
      "Try this crowd again"
    </Choice>
    <Choice is_main={@has_won and @onward is none} on.choose={play.start(@market)}>
      "New crowd"
    </Choice>
    if @onward is some(next) {
      <Choice is_main={true} on.choose={play.start(next)}>"On to {next.city}"</Choice>
    }
  </div>
}

view HalfTime(score: Score, on.close) {
  <Dialog class="closing" aria-label="Half time" on.close={on.close()}>
    <div class="outcome">
      <h2>"Half time"</h2>
      <Tally score={score}/>
    </div>
    <LastOrders/>
    <p>"Day 1 is over, with {words.hungry(score)}."</p>
    <p class="footnote">"Day 2 has the same crowd, and each of you takes the other's end."</p>
    <div class="choices">
      <Choice is_main={true} on.choose={play.swap_ends()}>"Swap ends"</Choice>
    </div>
  </Dialog>
}

view MatchResult(days: [Score], totals: Score, on.close) {
  <Dialog class="closing" aria-label="The match is over" on.close={on.close()}>
    <div class="outcome">
      <h2>{words.match_verdict(totals.leader())}</h2>
      <Tally score={totals}/>
    </div>
    <ol class="days">
      for i, day in days key i {
        <li>
          "Day {i + 1}: "
          <b class="orange">"{day.orange}"</b> " to " <b class="blue">"{day.blue}"</b>
          ", with {words.hungry(day)}"
        </li>
      }
    </ol>
    <div class="choices">
      <Choice is_main={false} on.choose={play.try_crowd_again()}>"Try this crowd again"</Choice>
      <Choice is_main={true} on.choose={play.start(play.game.market, as_match: true)}>
        "Rematch"
      </Choice>
    </div>
  </Dialog>
}

view Tally(score: Score) {
  <p class="tally">
    <span class="orange">{Player.orange.title} " " <b>"{score.orange}"</b></span>
    " to "
    <span class="blue">{Player.blue.title} " " <b>"{score.blue}"</b></span>
  </p>
}

view Choice(is_main: Bool, children: view(), on.choose) {
  <button
    class.primary={is_main}
    autofocus={is_main}
    // A key that has been held since before the card opened mustn't begin the next day.
    on.keydown={if event.repeat and event.key is " " | "Enter" { event.prevent_default() }}
    on.click={on.choose()}
  >
    children()
  </button>
}

// The notice is part of the card, so it can't outlast it and lie over the next game.
view Challenge() {
  var notice: Text? = none

  action copy_link() {
    restart if running

    link = "{window.location.origin}{window.location.pathname}{play.query}"
    is_copied = await Clipboard.write(link)
    @notice = if is_copied { "Link copied." } else { "Send them this link: {link}" }
    Window.scroll_into_view("notice")
    if is_copied {
      await sleep(5s)
      @notice = ""
    }
  }

  <p><button class="link" on.click={copy_link()}>"Challenge a friend to this crowd"</button></p>
  <div id="notice" role="status" class.used={@notice is not none}>{@notice else ""}</div>
}
