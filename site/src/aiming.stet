// Where each cook is aiming, and how whoever has the controls moves their aim and fans.
import ./demo
import ./play
import ./rules/end { Both, End }
import ./rules/fan { Sweep, least_power, power_to_reach }
import ./rules/rival
import ./rules/vector { Vector }

const opening_aims = Both {
  near: Sweep { angle: End.near.facing(), power: 50 },
  far: Sweep { angle: End.far.facing(), power: 50 },
}

// A mouse over the market takes over the aim, and when it leaves, the aim goes back to what it was.
var held_aims = opening_aims
var mouse: Vector? = none
var wants_pepper = false

live pointed = if @mouse is some(place) {
  sweep_toward(place)
} else {
  @held_aims.of(play.end_to_aim)
}

pub live reserves = play.game.reserves.of(play.end_to_aim)
live aim = @reserves.limit(Sweep { ..@pointed, has_pepper: @wants_pepper })

// What each cook is fanning, or is about to.
pub live sweeps = match play.game.phase {
  :fanning(both) => both
  _ if play.is_demo => demo.next_sweeps
  else => Both { near: next_sweep(:near), far: next_sweep(:far) }
}

// The one that belongs to whoever has the controls.
pub live own_sweep = @sweeps.of(play.end_to_aim)

fn next_sweep(end: End) -> Sweep {
  if end == play.end_to_aim { return @aim }
  if not play.is_match { return rival.next_sweep(play.game) }
  play.contest?.set_sweep else Sweep { ..@held_aims.of(end), has_pepper: false }
}

pub fn reset() {
  @held_aims = opening_aims
  @wants_pepper = false
}

fn sweep_toward(place: Vector) -> Sweep {
  offset = place - play.game.air.pot(play.end_to_aim)
  Sweep { angle: offset.angle(), power: power_to_reach(offset.length()) }
}

fn hold(take sweep: Sweep) {
  end = play.end_to_aim
  @held_aims.of(end) = sweep
}

pub fn hover_at(place: Vector?) { @mouse = place }

pub fn aim_at(place: Vector) {
  if not play.is_aiming { return }
  hold(sweep_toward(place))
  @mouse = none
}

pub fn nudge(degrees: F64, power: Int) {
  if not play.is_aiming { return }
  angle = Vector.at_angle(@aim.angle + degrees.to_radians()).angle()
  hold(Sweep { angle, power: (@aim.power + power).clamp(least_power, 100) })
  @mouse = none
}

pub live can_add_pepper = play.is_aiming and @reserves.peppers > 0

pub fn toggle_pepper() {
  if @can_add_pepper { @wants_pepper = not @wants_pepper }
}

pub fn fan() {
  if not play.is_aiming { return }
  sweep = @aim
  hold(sweep)
  if play.is_match {
    play.choose(sweep)

    // Where one player left the mouse says nothing of the other's aim.
    @mouse = none
  } else {
    play.start_turn(@sweeps)
  }

  @wants_pepper = false
}
