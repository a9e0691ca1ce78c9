// The game that's being played.
import ./rules/game { Game }
import ./rules/market { Market }

pub var game = new_game(:makola)

fn new_game(market: Market) -> Game { Game(market, Random.below(1_000_000_000)) }
