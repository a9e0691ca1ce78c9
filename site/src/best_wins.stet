// The best solo win at each market, which the browser saves.
import storage
import ./play
import ./rules/market { Market }
import ./rules/records { Records }

live records = storage.slot("records", Records())

// This is 0 until the player has won there.
pub fn lead_at(market: Market) -> Int { @records.value.best_lead(market) }

task record_result {
  run while play.is_closed and not play.is_match

  (market, lead) = (play.game.market, play.score.lead())
  @records.change(it => it.note(market, lead))
}
