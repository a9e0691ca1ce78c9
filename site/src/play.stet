// The game that's on the screen, and the match that it may be a day of.
import ./address
import ./aiming
import ./rules/end { Both }
import ./rules/fan { Sweep }
import ./rules/game { Game }
import ./rules/market { Market }
import ./rules/matches { Match }
import ./rules/player { Lineup, Player }
import ./rules/score { sales_in }

pub var game = Game(address.market(), address.crowd() else random_seed())
pub var is_demo = address.asks_for_demo()

// This is none in a solo game, and in the demo.
pub var contest: Match? = if address.asks_for_match() { Match() } else { none }

// This tells one game from the next, even if they have the same crowd.
pub var games_begun = 0

pub live is_match = @contest is not none
pub live day = @contest?.day() else 1
pub live lineup = @contest?.lineup() else Lineup.usual
pub live score = sales_in(@game, @lineup)

// Whose the controls are.
pub live end_to_aim = @contest?.end_to_aim(@game) else :near
pub live player_to_aim = @lineup.player_at(@end_to_aim)

pub live is_aiming = @game.phase is :aiming and not @is_demo
pub live is_fanning = @game.phase is :fanning(_) and not @is_demo
pub live is_closed = @game.phase is :closed
pub live is_setting = @contest?.is_setting(@game) == true
pub live is_half_time = @contest?.is_half_time(@game) == true

pub fn name_of(player: Player) -> Text {
  if @is_match { player.title } else if player == :orange { "You" } else { @game.market.rival }
}

fn random_seed() -> Int { Random.below(1_000_000) }

pub fn start(market: Market, as_match: Bool = false) {
  begin(Game(market, random_seed()), as_match)
}

pub fn try_crowd_again() { begin(Game(@game.market, @game.seed), @is_match) }

// Leaves everything as this game's link would.
fn begin(take new_game: Game, as_match: Bool) {
  @game = new_game
  @games_begun += 1
  @contest = if as_match { Match() } else { none }
  @is_demo = false
  aiming.reset()
}

pub fn restart_demo() { @game = Game(@game.market, random_seed()) }

pub fn swap_ends() {
  if not @is_half_time { return }
  if edit @contest is some(two_days) { two_days.swap_ends(edit @game) }
  aiming.reset()
}

// In a solo game and the demo, both sweeps are known at once.
pub fn start_turn(sweeps: Both<Sweep>) { @game.start_turn(sweeps) }

// In a match they come one at a time, and the second starts the turn.
pub fn choose(sweep: Sweep) {
  if edit @contest is some(two_days) { two_days.choose(edit @game, sweep) }
}

pub fn advance() { @game.advance() }
