// Both cooks' sales, and a bar that shares out the day's crowd between them.
import ./play
import ./rules/arrivals { crowd_size }
import ./rules/cook { Cook }

pub view Scoreboard() {
  <section class="scoreboard" aria-label="Plates sold">
    <Score cook={:player} name="You"/>
    <div class="crowd-bar" aria-hidden="true">
      for cook in Cook.all {
        <div class="share {cook.name}">
          <i class="sold" style.width="{percent(play.game.crowd.plates_sold(cook))}%"></i>
          if not play.is_closed {
            <i class="following" style.width="{percent(play.game.crowd.followers(cook))}%"></i>
          }
        </div>
      }
    </div>
    <Score cook={:rival} name={play.game.market.rival}/>
  </section>
}

view Score(cook: Cook, name: Str) {
  live sold = play.game.crowd.plates_sold(cook)

  <div class="score {cook.name}">
    // A new key replays the number's bounce.
    <b key={@sold}>"{@sold}"</b>
    <div>{name}</div>
    if not play.is_closed {
      <small>"{play.game.crowd.followers(cook)} on the scent"</small>
    }
  </div>
}

fn percent(people: Int) -> F64 { (100.0 * F64(people) / F64(crowd_size)).round_to(1) }
