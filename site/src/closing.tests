import test_tabs { css, role, wait }
import ./rules/fan { Sweep }
import ./rules/game { Game }
import ./rules/helpers { at, plain_sweeps, play_turn }
import ./rules/rival { choose_sweep, habits_at, next_sweep }
import ./rules/vector { Vector }
import ./steps { crowd_in_address, finish_day, finish_turn, open_game, play_solo_sweeps, point_at }
import ./rules/end { End }

with test_tabs

// Moves `aim` as near as the keys can to where the best rival would aim, and returns those keys.
fn aim_well(edit aim: Sweep, game: Game) -> List<Text> {
  best = choose_sweep(game, :near, habits_at(:sandaga))
  aim = game.reserves.near.limit(Sweep { ..aim, has_pepper: best.has_pepper })
  var keys: List<Text> = if best.has_pepper { ["p"] } else { [] }
  while (best.angle - aim.angle).abs() > 2.0.to_radians() {
    (key, degrees) = if best.angle > aim.angle { ("right", 3.0) } else { ("left", -3.0) }
    keys.push(key)
    aim.angle = Vector.at_angle(aim.angle + degrees.to_radians()).angle()
  }

  while (best.power - aim.power).abs() >= 5 {
    (key, change) = if best.power > aim.power { ("up", 5) } else { ("down", -5) }
    keys.push(key)
    aim.power += change
  }

  keys
}

// The wind is chaotic, so any change to the rules could tip a close game. This one isn't close.
test "a whole day ends with the result, which is saved, and leads on to the next market" {
  set_time_limit(10m)
  tab = open_game("/?crowd=18")
  var game = Game(:makola, 18), aim = plain_sweeps.near, takings = List<Text>()
  for turn in 0..8 {
    expect not tab.is_visible(role(:dialog))
    for key in aim_well(edit aim, game) { tab.press(key) }
    tab.press("f")
    finish_turn()
    play_turn(edit game, aim, next_sweep(game))
    takings.push(End.all.map(end => "{game.plates_sold_on_turn(end, turn)}").join(" "))
  }

  wait(1s)
  (mine, theirs) = (game.crowd.plates_sold(:near), game.crowd.plates_sold(:far))
  expect mine > theirs and tab.is_visible("Your jollof wins!")
  expect tab.texts(css(".tally")) == ["{mine} to {theirs}"]
  stars = [1, 6, 12].count(lead => mine - theirs >= lead)
  expect tab.is_visible(role(:img, "{stars} of 3 stars"))
  expect tab.texts(css(".takings li")) == takings
  expect tab.texts(css(".footnote"))[0].starts_with("{60 - mine - theirs} of 60 went home hungry.")
  expect tab.stored(:local, "records") == "\{\"best_leads\":\{\"makola\":{mine - theirs}}}"

  // Nobody can fan after closing, and the result can be brought back.
  tab.press("escape")
  tab.press("f")
  wait(500ms)
  expect tab.texts(css(".clock")) == ["Closed 9:00 pm in Accra"]
  tab.click("Result")

  tab.click("Challenge a friend to this crowd")
  expect tab.copied()?.ends_with("/?market=makola&crowd=18") == true

  tab.double_click("On to Lagos")
  expect not tab.is_visible(role(:dialog))
  expect tab.texts(css(".score")) == ["0 You 0 on the scent", "0 Chef Tunde 0 on the scent"]
  expect tab.is_visible("Sweep 1 of 8") and tab.is_enabled("Fan")
  expect crowd_in_address(tab, :balogun) is not none
}

test "a loss earns nothing, keeps an earlier win, and offers another try" {
  set_time_limit(10m)
  tab = open_game("/?market=balogun&crowd=1")
  earlier_win = `{"best_leads":{"balogun":3}}`
  tab.store(:local, "records", earlier_win)
  for _ in 0..6 { tab.press("down") }
  play_solo_sweeps(tab, 8)
  wait(1s)
  expect tab.is_visible("Chef Tunde wins") and tab.is_visible(role(:img, "0 of 3 stars"))
  expect tab.texts(css(".choices button")) == ["Try this crowd again", "New crowd"]
  expect tab.stored(:local, "records") == earlier_win
  tab.double_click("New crowd")
  expect tab.texts(css(".clock")) == ["Sweep 1 of 8 5:00 pm in Lagos"] and tab.is_enabled("Fan")
  expect crowd_in_address(tab, :balogun) is some(crowd) and crowd != 1

  // There's no longer a game to lose.
  tab.reload()
  expect tab.browser_messages() == []
}

test "a closed market shows the plates sold and the energy left, and nothing that's to come" {
  set_time_limit(10m)
  tab = open_game("/?market=balogun&crowd=7")
  finish_day(tab)
  expect tab.is_visible("Chef Tunde wins") and tab.texts(css(".tally")) == ["19 to 36"]
  tab.press("escape")
  expect tab.texts(css(".score")) == ["19 You", "36 Chef Tunde"] and tab.is_visible("Energy 150")
  expect tab.count(css(".following, .spent, .aim *")) == 0
}

// This reads every word and every bar, so it would also catch a forecast that's added later.
test "all that a closed market shows is how the day ended, wherever the player aims" {
  set_time_limit(10m)
  tab = open_game("/?market=makola&crowd=2")
  for _ in 0..3 { tab.press("up") }
  finish_day(tab)
  tab.press("escape")
  for (place, key) in [(at(80.0, 25.5), "up"), (at(3.0, 3.0), "left"), (at(40.0, 48.0), "p")] {
    point_at(tab, place)
    tab.press(key)
    expect tab.texts(css("main > header, main > footer")) == [
      "Follow the Jollof 39 You 18 Auntie Efua Markets",
      "Closed 9:00 pm in Accra You just sold 1, to your rival's 2. Energy 70 Pepper ×2 Result",
    ]
    expect tab.count(css("main i")) == 3 and tab.attribute(css(".energy"), "data-tip") is none
    expect [".orange .sold", ".blue .sold", ".kept"].map(bar => tab.attribute(css(bar), "style"))
      == ["width: 65%;", "width: 30%;", "width: 46%;"]
  }
}

test "the help stays open at closing, and the win is saved though no card opens" {
  set_time_limit(10m)
  tab = open_game("/?market=makola&crowd=1")
  play_solo_sweeps(tab, 7)
  tab.press("f")
  tab.click("How to play")
  finish_turn()
  wait(1s)
  expect tab.texts(css(".score b, dialog h2")) == ["29", "26", "How to play"]
  tab.click("Close")
  wait(2s)
  expect not tab.is_visible(role(:dialog))

  tab.click("Result")
  expect tab.is_visible("Your jollof wins!")
  expect tab.has_text(css(".footnote"), "Win by 6 for another star.")
  tab.press("escape")
  tab.click("Markets")
  expect tab.texts(css(".makola .best")) == ["Won by 3"]
}
