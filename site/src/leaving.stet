// A game in progress isn't saved, so the page asks before it's left.
import router
import ./play

// Whether there's a game to lose, which there is from its first Set or Fan until it's over.
pub live is_under_way = match play.contest {
  some(two_days) => two_days.is_under_way(play.game)
  none => play.is_fanning or (play.is_aiming and play.game.ticks > 0)
}

task ask_before_leaving {
  run while @is_under_way

  await router.ask_before_leaving("Leaving ends the game that you're playing. Leave anyway?")
}
