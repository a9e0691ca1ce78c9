// The game's clock, which runs only while the fans blow.
import ./play

const ticks_per_second = 72.0

task play_out_turn {
  run while play.game.phase is :fanning(_)

  var last_frame = await Window.next_frame(), ticks_due = 0.0
  loop {
    now = await Window.next_frame()

    // A hidden tab gets no frames, and a slow device gets few, so a long gap counts as a short one.
    ticks_due += min(now - last_frame, 100.0) / 1000.0 * ticks_per_second
    last_frame = now
    while ticks_due >= 1.0 {
      play.advance()
      ticks_due -= 1.0
    }
  }
}
