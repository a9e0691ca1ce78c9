// The game that's being played, the match that it may be a day of, and each player's aim.
import router
import storage
import ./rules/end { Both, End }
import ./rules/fan { Sweep, least_power, power_to_reach }
import ./rules/game { Game, turns_in_a_day }
import ./rules/market { Market }
import ./rules/matches { Match }
import ./rules/player { Lineup, Player }
import ./rules/records { Records }
import ./rules/rival
import ./rules/score { sales_in }
import ./rules/vector { Vector }

const opening_aims = Both {
  near: Sweep { angle: End.near.facing(), power: 50 },
  far: Sweep { angle: End.far.facing(), power: 50 },
}

pub var game = game_in_address()

// A new visitor first sees the game play itself. A link to a particular crowd skips that.
pub var is_demo = router.query("crowd") is none

// This is none in a solo game, and in the demo.
pub var contest: Match? = if not @is_demo and router.query("players") == "2" {
  Match()
} else {
  none
}

pub live is_match = @contest is not none
pub live day = @contest?.day() else 1
pub live lineup = @contest?.lineup() else Lineup.usual
pub live score = sales_in(@game, @lineup)

// Outside the demo, the address opens the game that's on the screen.
tested claim @is_demo
  or (router.query("market") == @game.market.name and router.query("crowd")?.to_int() == @game.seed)

tested claim @is_demo or router.query("players") == (if @is_match { some("2") } else { none })

pub live records = storage.slot("records", Records())

// The end whose cook has the controls.
pub live end_to_aim = @contest?.end_to_aim(@game) else :near
pub live player_to_aim = @lineup.player_at(@end_to_aim)

pub var games_begun = 0

// A mouse over the market takes over the aim, and when it leaves, the aim goes back to what it was.
var held_aims = opening_aims
var mouse: Vector? = none
var wants_pepper = false

live pointed = if @mouse is some(place) { sweep_toward(place) } else { @held_aims.of(@end_to_aim) }
pub live reserves = @game.reserves.of(@end_to_aim)
live aim = @reserves.limit(Sweep { ..@pointed, has_pepper: @wants_pepper })
pub live is_aiming = @game.phase is :aiming and not @is_demo
pub live is_fanning = @game.phase is :fanning(_) and not @is_demo
pub live is_closed = @game.phase is :closed
pub live is_setting = @contest?.is_setting(@game) == true
pub live is_half_time = @contest?.is_half_time(@game) == true

pub live is_under_way = match @contest {
  some(two_days) => two_days.is_under_way(@game)
  none => @is_fanning or (@is_aiming and @game.ticks > 0)
}

// What each cook is fanning, or is about to.
pub live sweeps = match @game.phase {
  :fanning(both) => both
  else => Both { near: next_sweep(:near), far: next_sweep(:far) }
}

fn next_sweep(end: End) -> Sweep {
  if end == @end_to_aim {
    return if @is_demo { demo_sweep() } else { @aim }
  }

  if not @is_match { return rival.next_sweep(@game) }
  @contest?.set_sweep else Sweep { ..@held_aims.of(end), has_pepper: false }
}

pub fn name_of(player: Player) -> Text {
  if @is_match { player.title } else if player == :orange { "You" } else { @game.market.rival }
}

// An address such as "?market=balogun&crowd=7" always opens the same game.
fn game_in_address() -> Game {
  market = Market.from_name(router.query("market") else "") else :makola
  Game(market, router.query("crowd")?.to_int() else random_seed())
}

pub live query: Href = if @is_match {
  "?market={@game.market.name}&crowd={@game.seed}&players=2"
} else {
  "?market={@game.market.name}&crowd={@game.seed}"
}

// This watches the address too, since Back can change it without loading the page.
task keep_address_true {
  run while not @is_demo
  restart on @query, router.url

  router.replace(@query)
}

fn random_seed() -> Int { Random.below(1_000_000) }

pub fn start(market: Market, as_match: Bool = false) {
  begin(Game(market, random_seed()), as_match)
}

pub fn try_crowd_again() { begin(Game(@game.market, @game.seed), @is_match) }

// Leaves everything as this game's link would.
fn begin(take new_game: Game, as_match: Bool) {
  @game = new_game
  @games_begun += 1
  @contest = if as_match { Match() } else { none }
  @is_demo = false
  reset_aims()
}

pub fn swap_ends() {
  if not @is_half_time { return }
  if edit @contest is some(two_days) { two_days.swap_ends(edit @game) }
  reset_aims()
}

fn reset_aims() {
  @held_aims = opening_aims
  @wants_pepper = false
}

fn sweep_toward(place: Vector) -> Sweep {
  offset = place - @game.air.pot(@end_to_aim)
  Sweep { angle: offset.angle(), power: power_to_reach(offset.length()) }
}

fn hold(take sweep: Sweep) {
  end = @end_to_aim
  @held_aims.of(end) = sweep
}

pub fn hover_at(place: Vector?) { @mouse = place }

pub fn aim_at(place: Vector) {
  if not @is_aiming { return }
  hold(sweep_toward(place))
  @mouse = none
}

pub fn nudge_aim(degrees: F64, power: Int) {
  if not @is_aiming { return }
  angle = Vector.at_angle(@aim.angle + degrees.to_radians()).angle()
  hold(Sweep { angle, power: (@aim.power + power).clamp(least_power, 100) })
  @mouse = none
}

pub live can_add_pepper = @is_aiming and @reserves.peppers > 0

pub fn toggle_pepper() {
  if @can_add_pepper { @wants_pepper = not @wants_pepper }
}

pub fn fan() {
  if not @is_aiming { return }
  sweep = @aim
  hold(sweep)
  if edit @contest is some(two_days) {
    two_days.choose(edit @game, sweep)

    // Where one player left the mouse says nothing of the other's aim.
    @mouse = none
  } else {
    @game.start_turn(@sweeps)
  }

  @wants_pepper = false
}

const ticks_per_second = 72.0

task play_out_turn {
  run while @game.phase is :fanning(_)

  var last_frame = await Window.next_frame(), ticks_due = 0.0
  loop {
    now = await Window.next_frame()

    // A hidden tab gets no frames, and a slow device gets few, so a long gap counts as a short one.
    ticks_due += min(now - last_frame, 100.0) / 1000.0 * ticks_per_second
    last_frame = now
    while ticks_due >= 1.0 {
      @game.advance()
      ticks_due -= 1.0
    }
  }
}

// A game in progress isn't saved.
task ask_before_leaving {
  run while @is_under_way

  await router.ask_before_leaving("Leaving ends the game that you're playing. Leave anyway?")
}

task record_result {
  run while @is_closed and not @is_match

  (market, lead) = (@game.market, @score.lead())
  @records.change(it => it.note(market, lead))
}

fn demo_sweep() -> Sweep {
  rival.choose_sweep(@game, :near, rival.Habits { softest: 70, hardest: 80, wobble: 0.1 })
}

// The demo starts over before its last turn, so it never has a result to show or to save.
task play_demo {
  run while @is_demo

  if Window.matches_media("(prefers-reduced-motion: reduce)") { return }
  loop {
    if @game.turns_taken() == turns_in_a_day - 1 { @game = Game(@game.market, random_seed()) }
    @game.start_turn(@sweeps)
    await until @game.phase is :aiming
    await sleep(900ms)
  }
}
