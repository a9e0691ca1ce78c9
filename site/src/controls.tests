import test_tabs { css }
import ./rules/helpers { at }
import ./steps { finish_turn, open_game, play_solo_sweeps, point_at }

with test_tabs

test "hard sweeps use up the energy, and each pepper has to be asked for" {
  set_time_limit(3m)
  tab = open_game()
  for _ in 0..12 { tab.press("up") }
  for (energy, pepper) in [("Energy 150", "Pepper ×2"), ("Energy 105", "Pepper ×1")] {
    expect tab.texts(css(".energy")) == [energy] and tab.is_visible("Strength 100")
    expect tab.attribute(pepper, "aria-pressed") == "false"
    tab.click(pepper)
    expect tab.attribute(pepper, "aria-pressed") == "true"
    tab.click("Fan")
    tab.press("p")
    finish_turn()
  }

  point_at(tab, at(80.0, 25.5))
  tab.press("p")
  expect tab.texts(css(".energy")) == ["Energy 60"] and tab.is_visible("Strength 60")
  expect tab.attribute(css(".spent"), "style") == "width: 40%;"
  expect tab.is_disabled("Pepper ×0") and tab.attribute("Pepper ×0", "aria-pressed") == "false"
}

test "a pepper can be put back, and the player is warned of the rival's" {
  tab = open_game("/?market=balogun&crowd=1")
  tab.press("p")
  tab.click("Pepper ×2")
  expect tab.attribute("Pepper ×2", "aria-pressed") == "false"
  expect tab.has_text(css(".commentary"), "Mind their pepper!")
}

test "the keys work from the strength that's shown, and stop at the energy and at the softest" {
  set_time_limit(3m)
  tab = open_game("/?market=albert&crowd=3")
  for _ in 0..10 { tab.press("up") }
  play_solo_sweeps(tab, 2)
  expect tab.texts(css(".aim b, .energy")) == ["Strength 60", "Energy 60"]
  tab.press("up")
  expect tab.is_visible("Strength 60")
  tab.press("down")
  expect tab.is_visible("Strength 55")

  for _ in 0..10 { tab.press("down") }
  for _ in 0..61 { tab.press("left") }
  expect tab.texts(css(".aim")) == ["Strength 20 177° right"]
  play_solo_sweeps(tab, 1)
  expect tab.texts(css(".score b, .aim, .energy"))
    == ["13", "17", "Strength 20 177° right", "Energy 95"]
}
