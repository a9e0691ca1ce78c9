// What the page's tests have in common.
import test_tabs { BrowserTab, TestColor, css, open_blank_tab, open_tab, wait }
import ./picture/camera { Camera }
import ./rules/end { Both, End }
import ./rules/fan { reach }
import ./rules/game { Game }
import ./rules/helpers { at }
import ./rules/market { Market }
import ./rules/player { Player }
import ./rules/vector { Vector }

// A small window is quicker to paint, and ten frames a second are the fewest at which the game
// keeps its pace.
pub fn open_game(address: Str = "/?crowd=1") -> BrowserTab {
  tab = open_tab(address)
  tab.resize(900, 640)
  tab.set_frame_rate(10)
  wait(200ms)
  tab
}

// The window has the usual size, until the test gives it a phone's.
pub fn open_with_touch_screen(address: Str) -> BrowserTab {
  tab = open_blank_tab()
  tab.add_touch_screen()
  tab.visit(address)
  tab.set_frame_rate(10)
  tab
}

pub fn finish_turn() { wait(5400ms) }

// Clicks Fan for all eight sweeps, which takes the mouse off the market, and waits for the result.
pub fn finish_day(tab: BrowserTab) {
  for _ in 0..8 {
    tab.click("Fan")
    finish_turn()
  }

  wait(1s)
}

// Fans with F, and waits while the fans blow. The aim, the mouse and the focus stay as they are.
pub fn play_solo_sweeps(tab: BrowserTab, count: Int) { play_sweeps(tab, count, players: 1) }

// The same, for both players of a match.
pub fn play_match_sweeps(tab: BrowserTab, count: Int) { play_sweeps(tab, count, players: 2) }

fn play_sweeps(tab: BrowserTab, count: Int, players: Int) {
  for _ in 0..count {
    for _ in 0..players { tab.press("f") }
    finish_turn()
  }
}

// Plays day 1 of a match at Balogun in which the players mirror each other's aims, and waits for
// half time. It leaves someone who smells both cooks exactly alike.
pub fn open_mirrored_half_time() -> BrowserTab {
  tab = open_game("/?market=balogun&crowd=7&players=2")
  for side in ["right", "left"] {
    for key in List<Text>.filled(6, "down") + List<Text>.filled(5, side) + ["f"] { tab.press(key) }
  }

  finish_turn()
  play_match_sweeps(tab, 6)
  for _ in 0..2 {
    for key in List<Text>.filled(16, "up") + ["p", "f"] { tab.press(key) }
  }

  finish_turn()
  wait(1s)
  tab
}

// This is none unless the address has just that market and a crowd's number, and then `rest`.
pub fn crowd_in_address(tab: BrowserTab, market: Market, rest: Str = "") -> Int? {
  tab.address().strip_prefix("/?market={market.name}&crowd=")?.strip_suffix(rest)?.to_int()
}

pub fn pixel_of(tab: BrowserTab, place: Vector) -> Vector {
  box = tab.bounding_box(css("#market"))
  camera = Camera { width: box.width, height: box.height }
  camera.on_screen(place) * camera.pixels_per_cell()
}

pub fn canvas_color(tab: BrowserTab, place: Vector) -> TestColor {
  pixel = pixel_of(tab, place)
  tab.color_at(css("#market"), pixel.x, pixel.y)
}

// The player whose color the canvas has there, if it's exactly either's. These numbers are kept
// apart from the picture's, so that a slip in those is noticed.
pub fn whose_color(tab: BrowserTab, place: Vector) -> Player? {
  color = canvas_color(tab, place)
  match (color.r, color.g, color.b) {
    (0xff, 0x9a, 0x2e) => :orange
    (0x3f, 0xd6, 0xe0) => :blue
    else => none
  }
}

pub fn point_at(tab: BrowserTab, place: Vector) {
  pixel = pixel_of(tab, place)
  tab.point_at(css("#market"), pixel.x, pixel.y)
}

// Taps the middle of the target, and then whatever has come to be there.
pub fn double_tap(tab: BrowserTab, target: Str) {
  box = tab.bounding_box(target)
  for _ in 0..2 {
    tab.finger_down(css("html"), box.x + box.width / 2.0, box.y + box.height / 2.0)
    tab.finger_up()
    wait(150ms)
  }
}

pub fn has_main_button(tab: BrowserTab, label: Str) -> Bool {
  tab.texts(css("dialog .primary")) == [label] and tab.is_focused(label)
}

pub const near_pot = at(10.5, 25.5)
pub const far_pot = at(76.5, 25.5)

pub fn controls(tab: BrowserTab) -> Text {
  tab.texts(css("#turn, .aim, .energy, footer button")).join(", ")
}

// The color of the arrowhead that this sweep would have, if it's there. Angles are clockwise from
// east.
pub fn arrow(tab: BrowserTab, pot: Vector, degrees: F64, power: Int) -> Player? {
  wait(200ms)
  whose_color(tab, pot + Vector.at_angle(degrees.to_radians()) * (reach(power) - 1.2))
}

// Checks the heart over each shopper who's on a scent, and returns whose scents those are. `game`
// is the one on the screen, as the rules alone play it.
pub fn expect_hearts(tab: BrowserTab, game: Game, colors: Both<Player>) -> List<End> {
  // Someone in a huddle may be hidden behind a neighbor.
  shoppers = game.crowd.visitors.map(visitor => visitor.shopper)
  in_view = shoppers.filter(one => {
    shoppers.count(other => other.position.distance_to(one.position) < 4.0) == 1
  })

  for shopper in in_view {
    end = shopper.craving else continue
    expect whose_color(tab, shopper.position + at(0.0, -3.55)) == colors.of(end)
  }

  in_view.filter_map(shopper => shopper.craving)
}
