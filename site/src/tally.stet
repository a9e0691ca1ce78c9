// A score in the players' colors, with Orange first: "31 to 25", or "Orange 31 to Blue 25".
import ./rules/player { Player }
import ./rules/score { Score }

pub view Tally(score: Score, has_names: Bool = false) {
  for player in Player.all {
    if player == :blue { " to " }
    if has_names {
      <span class={player.name}>{player.title} " " <b>"{score.of(player)}"</b></span>
    } else {
      <b class={player.name}>"{score.of(player)}"</b>
    }
  }
}
