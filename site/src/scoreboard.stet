// Both cooks' sales, and a bar that shares out the day's crowd between them.
import ./play
import ./rules/arrivals { crowd_size }
import ./rules/player { Player }
import ./tally { Tally }

pub view Scoreboard() {
  <section class="scoreboard" aria-label="Plates sold">
    <PlayerScore player={:orange}/>
    <div class="crowd-bar" aria-hidden="true">
      for player in Player.all {
        end = play.lineup.end_of(player)
        <div class="share {player.name}">
          <i class="sold" style.width="{percent(play.score.of(player))}%"></i>
          if not play.is_closed {
            <i class="following" style.width="{percent(play.game.crowd.followers(end))}%"></i>
          }
        </div>
      }
    </div>
    <PlayerScore player={:blue}/>
    if play.contest is some(contest) {
      <p class="day">
        "Day {contest.day()} of 2"
        if contest.day() == 2 { " · Totals " <Tally score={contest.totals(play.game)}/> }
      </p>
    }
  </section>
}

view PlayerScore(player: Player) {
  live end = play.lineup.end_of(player)
  live sold = play.score.of(player)

  <div class="score {player.name}">
    // A new key replays the number's bounce.
    <b key={@sold}>"{@sold}"</b>
    <div>{play.name_of(player)}</div>
    if not play.is_closed {
      <small>"{play.game.crowd.followers(@end)} on the scent"</small>
    }
  </div>
}

fn percent(people: Int) -> F64 { (100.0 * F64(people) / F64(crowd_size)).round_to(1) }
