import test_tabs { css, wait }
import ./rules/end { Both, End }
import ./rules/game { Game }
import ./rules/helpers { at, play_plain_turns }
import ./rules/player { Player }
import ./rules/rival { next_sweep }
import ./rules/vector { Vector }
import ./steps {
  arrow, canvas_color, expect_hearts, far_pot, finish_turn, open_game, pixel_of, play_solo_sweeps,
  point_at, whose_color,
}

with test_tabs

test "the market is drawn to fit a desktop or a phone" {
  tab = open_game()
  (width, height) = each((1280, 800), (390, 800), (320, 600), (700, 360), (800, 280))
  tab.resize(width, height)
  wait(200ms)
  expect not tab.overflows_horizontally(css("html"))
  fan = tab.bounding_box("Fan")
  expect fan.y == tab.bounding_box("Pepper ×2").y and fan.y + fan.height <= F64(height)
  expect canvas_color(tab, at(20.0, 2.7)).r > 110 and canvas_color(tab, at(20.0, 3.6)).r < 90
}

test "each pot has its cook's color" {
  tab = open_game()
  (mine, theirs) = (canvas_color(tab, at(10.5, 27.27)), canvas_color(tab, at(76.5, 27.27)))
  expect mine.r > 200 and mine.b < 100
  expect theirs.r < 100 and theirs.b > 200
}

// This is 24 cells east of the near pot and 18 north, which makes 30 in all.
const target = at(34.5, 7.5)

test "a mouse aims by pointing, and the arrow ends where it points" {
  tab = open_game()
  point_at(tab, target)
  wait(200ms)
  expect tab.texts(css(".aim")) == ["Strength 45 37° left"]
  expect whose_color(tab, target + at(-0.8, 0.6)) == :orange

  tab.hover("Fan")
  expect tab.texts(css(".aim")) == ["Strength 50 straight ahead"]
}

test "a click fans, and the hint goes" {
  tab = open_game()
  expect tab.is_visible("Point at some hungry shoppers, and click to fan.")
  point_at(tab, target)
  tab.pointer_down()
  tab.pointer_up()
  expect tab.is_disabled("Fan") and not tab.is_visible(css(".hint"))
}

test "no double click on a button in a dialog goes through to the market beneath" {
  set_time_limit(3m)
  tab = open_game()
  opener = each("Markets", "How to play")
  tab.click(opener)
  for button in tab.bounding_boxes(css("dialog button")) {
    if not tab.is_visible(css("dialog")) { tab.click(opener) }
    box = tab.bounding_box(css("dialog"))
    (x, y) = (button.x + button.width / 2.0, button.y + button.height / 2.0)
    tab.point_at(css("dialog"), x - box.x, y - box.y)
    tab.double_click(css("dialog"))
    expect not tab.is_visible(css("dialog")) and tab.is_enabled("Fan")
  }
}

test "a double click on the market fans once" {
  set_time_limit(3m)
  tab = open_game()
  tab.double_click(css("#market"))
  finish_turn()
  expect tab.is_visible("Sweep 2 of 8") and tab.is_enabled("Fan")
}

test "a right click doesn't fan, and nor does letting go outside the market" {
  tab = open_game()
  tab.right_click(css("#market"))
  point_at(tab, target)
  tab.pointer_down()
  point_at(tab, at(30.0, -2.0))
  tab.pointer_up()
  expect tab.is_enabled("Fan")
}

test "on a phone a finger aims, and the button fans" {
  tab = open_game()
  tab.resize(390, 800)
  pixel = pixel_of(tab, target)
  tab.finger_down(css("#market"), 200.0, 200.0)
  tab.finger_move(css("#market"), pixel.x, pixel.y)
  tab.finger_up()
  expect tab.texts(css(".aim")) == ["Strength 45 37° left"] and tab.is_enabled("Fan")
  tab.tap("Fan")
  expect tab.is_disabled("Fan")
}

test "each cook's aroma is drawn in their color, where they fanned it" {
  set_time_limit(3m)
  tab = open_game()
  (north, south) = (at(10.5, 17.0), at(10.5, 44.0))
  by_the_rival = far_pot + Vector.at_angle(next_sweep(Game(:makola, 1)).angle + 0.12) * 8.0
  before = [north, south, by_the_rival].map(place => canvas_color(tab, place))
  point_at(tab, at(10.5, 4.0))
  tab.press("f")
  finish_turn()

  // The arrow would cover the trail.
  point_at(tab, at(30.0, 25.5))
  wait(200ms)
  expect canvas_color(tab, north).r > before[0].r + 80
    and canvas_color(tab, north).b < before[0].b + 40
  expect canvas_color(tab, south).r < before[1].r and canvas_color(tab, south).b <= before[1].b
  expect canvas_color(tab, by_the_rival).b > before[2].b + 80
}

test "a heart in the right cook's color is drawn over each shopper who's on a scent" {
  set_time_limit(3m)
  tab = open_game()
  var game = Game(:makola, 1)
  play_plain_turns(edit game, 1)
  play_solo_sweeps(tab, 1)
  seen = expect_hearts(tab, game, Both { near: Player.orange, far: Player.blue })
  expect End.all.all(end => seen.has(end))
}

test "the rival's arrow shows the sweep that they're about to make" {
  tab = open_game()
  sweep = next_sweep(Game(:makola, 1))
  expect arrow(tab, far_pot, sweep.angle.to_degrees(), sweep.power) == :blue
}
