// The game that plays itself behind the welcome, with the computer at both ends.
import ./play
import ./rules/end { Both }
import ./rules/game { turns_in_a_day }
import ./rules/rival { Habits }

const stand_in = Habits { softest: 70, hardest: 80, wobble: 0.1 }

pub live next_sweeps = Both {
  near: rival.choose_sweep(play.game, :near, stand_in),
  far: rival.next_sweep(play.game),
}

// The demo starts over before its last turn, so it never has a result to show or to save.
task play_demo {
  run while play.is_demo

  if Window.matches_media("(prefers-reduced-motion: reduce)") { return }
  loop {
    if play.game.turns_taken() == turns_in_a_day - 1 { play.restart_demo() }
    play.start_turn(@next_sweeps)
    await until play.game.phase is :aiming
    await sleep(900ms)
  }
}
