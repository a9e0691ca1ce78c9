// What the page says about a game.
import ./rules/end { End }
import ./rules/fan { Sweep, sweep_ticks }
import ./rules/game { Game, turns_in_a_day }
import ./rules/market { Market }
import ./rules/matches { Match }
import ./rules/player { Lineup, Player }
import ./rules/records { star_leads }
import ./rules/score { Score, sales_on_turn }
import ./rules/vector { Vector }

// The market opens at five in the evening, and each turn takes half an hour.
pub fn time_of_day(ticks: Int) -> Text {
  minutes = 5 * 60 + ticks * 30 / sweep_ticks
  "{minutes / 60}:{(minutes % 60).zero_pad(2)} pm"
}

pub fn turn_title(turns_taken: Int) -> Text {
  match turns_in_a_day - turns_taken {
    0 => "Closed"
    1 => "Last sweep!"
    else => "Sweep {turns_taken + 1} of {turns_in_a_day}"
  }
}

// An angle as it's seen from this end.
pub fn bearing(end: End, angle: F64) -> Text {
  degrees = Vector.at_angle(angle - end.facing()).angle().to_degrees().round().to_int_clamped()
  if degrees == 0 { return "straight ahead" }
  if degrees < 0 { "{-degrees}° left" } else { "{degrees}° right" }
}

// `others_sweep` belongs to the cook who isn't at the controls.
pub fn commentary(game: Game, contest: Match?, lineup: Lineup, others_sweep: Sweep) -> Text {
  if game.phase is :fanning(_) { return "Noses up…" }
  warning = if others_sweep.has_pepper { " Mind their pepper!" } else { "" }
  reminder = if game.turns_taken() == turns_in_a_day - 1 { " Last orders at closing." } else { "" }
  if contest is some(two_days) and two_days.set_sweep is not none {
    setter = lineup.player_at(two_days.end_to_aim(game).opposite())
    return "{setter.title} has set.{warning}{reminder}"
  }

  last_turn(game, lineup, contest is not none) + warning + reminder
}

fn last_turn(game: Game, lineup: Lineup, is_match: Bool) -> Text {
  if game.turns_taken() == 0 { return "The market closes at 9 pm." }

  sold = sales_on_turn(game, lineup, game.turns_taken() - 1)
  if is_match {
    return "Orange just sold {sold.orange}, to Blue's {sold.blue}."
  }

  "You just sold {sold.orange}, to your rival's {sold.blue}."
}

pub fn verdict(winner: Player?, market: Market) -> Text {
  match winner {
    some(:orange) => "Your jollof wins!"
    some(:blue) => "{market.rival} wins"
    none => "It's a draw"
  }
}

pub fn match_verdict(winner: Player?) -> Text {
  if winner is some(player) { "{player.title} wins the match" } else { "It's a draw" }
}

pub fn last_orders(orders: Score) -> Text {
  if orders.orange + orders.blue == 0 { return "No last orders." }
  "Last orders: {orders.orange} to {orders.blue}."
}

pub fn hungry(day: Score) -> Text {
  if day.hungry() == 0 { "nobody hungry" } else { "{day.hungry()} hungry" }
}

// What the rival says at closing time.
pub table parting_words(market: Market, winner: Player?) -> Str {
  _        | none          => "Level? Then we settle this tomorrow."
  :makola  | some(:orange) => "Ei! Who taught you to fan like that?"
  :makola  | some(:blue)   => "Come and eat, my dear. You tried."
  :balogun | some(:orange) => "It was the breeze, abeg. My rice is still better."
  :balogun | some(:blue)   => "Party jollof never loses. Tell Accra."
  :albert  | some(:orange) => "Well played. Now, is there a plate left for me?"
  :albert  | some(:blue)   => "One pot, one doorway, and a little patience."
  :sandaga | some(:orange) => "We invented this dish, and you have done it proud."
  :sandaga | some(:blue)   => "There is no shame in losing to the original."
}

pub fn next_star(lead: Int) -> Text {
  if lead <= 0 { return "A win earns a star." }
  needed = star_leads.first_where(enough => enough > lead) else return "You earned every star."
  "Win by {needed} for another star."
}

pub table introduction(market: Market) -> Str {
  :makola  => "An open square."
  :balogun => "Long alleys of stalls."
  :albert  => "One wall with two doorways."
  :sandaga => "A hall in the way of everything."
}

pub table rivals_way(market: Market) -> Str {
  :makola  => "Auntie Efua fans gently, and chats while she aims."
  :balogun => "Chef Tunde fans flat out, until his arm tires."
  :albert  => "Uncle Lamin seldom misses."
  :sandaga => "Tata Coumba's aim is true."
}
