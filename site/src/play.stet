// The game that's being played, the match that it may be a day of, and each player's aim.
import ./address
import ./rules/end { Both, End }
import ./rules/fan { Sweep, least_power, power_to_reach }
import ./rules/game { Game, turns_in_a_day }
import ./rules/market { Market }
import ./rules/matches { Match }
import ./rules/player { Lineup, Player }
import ./rules/rival
import ./rules/score { sales_in }
import ./rules/vector { Vector }

const opening_aims = Both {
  near: Sweep { angle: End.near.facing(), power: 50 },
  far: Sweep { angle: End.far.facing(), power: 50 },
}

pub var game = Game(address.market(), address.crowd() else random_seed())
pub var is_demo = address.asks_for_demo()

// This is none in a solo game, and in the demo.
pub var contest: Match? = if address.asks_for_match() { Match() } else { none }

pub live is_match = @contest is not none
pub live day = @contest?.day() else 1
pub live lineup = @contest?.lineup() else Lineup.usual
pub live score = sales_in(@game, @lineup)

// The end whose cook has the controls.
pub live end_to_aim = @contest?.end_to_aim(@game) else :near
pub live player_to_aim = @lineup.player_at(@end_to_aim)

pub var games_begun = 0

// A mouse over the market takes over the aim, and when it leaves, the aim goes back to what it was.
var held_aims = opening_aims
var mouse: Vector? = none
var wants_pepper = false

live pointed = if @mouse is some(place) { sweep_toward(place) } else { @held_aims.of(@end_to_aim) }
pub live reserves = @game.reserves.of(@end_to_aim)
live aim = @reserves.limit(Sweep { ..@pointed, has_pepper: @wants_pepper })
pub live is_aiming = @game.phase is :aiming and not @is_demo
pub live is_fanning = @game.phase is :fanning(_) and not @is_demo
pub live is_closed = @game.phase is :closed
pub live is_setting = @contest?.is_setting(@game) == true
pub live is_half_time = @contest?.is_half_time(@game) == true

// What each cook is fanning, or is about to.
pub live sweeps = match @game.phase {
  :fanning(both) => both
  else => Both { near: next_sweep(:near), far: next_sweep(:far) }
}

fn next_sweep(end: End) -> Sweep {
  if end == @end_to_aim {
    return if @is_demo { demo_sweep() } else { @aim }
  }

  if not @is_match { return rival.next_sweep(@game) }
  @contest?.set_sweep else Sweep { ..@held_aims.of(end), has_pepper: false }
}

pub fn name_of(player: Player) -> Text {
  if @is_match { player.title } else if player == :orange { "You" } else { @game.market.rival }
}

fn random_seed() -> Int { Random.below(1_000_000) }

pub fn start(market: Market, as_match: Bool = false) {
  begin(Game(market, random_seed()), as_match)
}

pub fn try_crowd_again() { begin(Game(@game.market, @game.seed), @is_match) }

// Leaves everything as this game's link would.
fn begin(take new_game: Game, as_match: Bool) {
  @game = new_game
  @games_begun += 1
  @contest = if as_match { Match() } else { none }
  @is_demo = false
  reset_aims()
}

pub fn swap_ends() {
  if not @is_half_time { return }
  if edit @contest is some(two_days) { two_days.swap_ends(edit @game) }
  reset_aims()
}

fn reset_aims() {
  @held_aims = opening_aims
  @wants_pepper = false
}

fn sweep_toward(place: Vector) -> Sweep {
  offset = place - @game.air.pot(@end_to_aim)
  Sweep { angle: offset.angle(), power: power_to_reach(offset.length()) }
}

fn hold(take sweep: Sweep) {
  end = @end_to_aim
  @held_aims.of(end) = sweep
}

pub fn hover_at(place: Vector?) { @mouse = place }

pub fn aim_at(place: Vector) {
  if not @is_aiming { return }
  hold(sweep_toward(place))
  @mouse = none
}

pub fn nudge_aim(degrees: F64, power: Int) {
  if not @is_aiming { return }
  angle = Vector.at_angle(@aim.angle + degrees.to_radians()).angle()
  hold(Sweep { angle, power: (@aim.power + power).clamp(least_power, 100) })
  @mouse = none
}

pub live can_add_pepper = @is_aiming and @reserves.peppers > 0

pub fn toggle_pepper() {
  if @can_add_pepper { @wants_pepper = not @wants_pepper }
}

pub fn fan() {
  if not @is_aiming { return }
  sweep = @aim
  hold(sweep)
  if edit @contest is some(two_days) {
    two_days.choose(edit @game, sweep)

    // Where one player left the mouse says nothing of the other's aim.
    @mouse = none
  } else {
    @game.start_turn(@sweeps)
  }

  @wants_pepper = false
}

pub fn advance() { @game.advance() }

fn demo_sweep() -> Sweep {
  rival.choose_sweep(@game, :near, rival.Habits { softest: 70, hardest: 80, wobble: 0.1 })
}

// The demo starts over before its last turn, so it never has a result to show or to save.
task play_demo {
  run while @is_demo

  if Window.matches_media("(prefers-reduced-motion: reduce)") { return }
  loop {
    if @game.turns_taken() == turns_in_a_day - 1 { @game = Game(@game.market, random_seed()) }
    @game.start_turn(@sweeps)
    await until @game.phase is :aiming
    await sleep(900ms)
  }
}
