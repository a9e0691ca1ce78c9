// All that the player needs is in the window without scrolling, whatever its shape.
import test_tabs { BoundingBox, BrowserTab, css, wait }
import ./steps {
  finish_day, finish_turn, open_game, open_with_touch_screen, play_match_sweeps, play_solo_sweeps,
}

with test_tabs

// These run from a small phone, or a window that's zoomed in, to a desktop.
const widths = [320, 390, 480, 568, 640, 720, 844, 900, 1280]
const heights = [260, 300, 345, 400, 450, 480, 500, 600, 900]

fn in_every_window(tab: BrowserTab, look: fn(Int, Int)) {
  for width in widths {
    for height in heights {
      // No phone is this small both ways.
      if max(width, height) < 480 { continue }
      tab.resize(width, height)
      look(width, height)
    }
  }
}

// The sizes of window in which something is cut off, or spills out of its place.
fn misfits(tab: BrowserTab) -> List<(Int, Int)> {
  var found = List<(Int, Int)>()
  in_every_window(tab, (width, height) => {
    parts = tab.bounding_boxes(css("header button, .score, .day, #market, footer > *"))
    is_cut_off =
      parts.any(box => box.x + box.width > F64(width) or box.y + box.height > F64(height))
    if is_cut_off or tab.overflows_horizontally(css("html, .scoreboard")) {
      found.push((width, height))
    }
  })

  found
}

test "the scores, the market and the controls fit every window, in the demo and in a game" {
  set_time_limit(5m)
  expect misfits(open_game(each("/", "/?market=balogun&crowd=1"))) == []
}

// Whether these parts of the dialog can be seen without scrolling it.
fn shows_all(tab: BrowserTab, selector: Str) -> Bool {
  dialog = tab.bounding_box(css("dialog"))
  parts = tab.bounding_boxes(css(selector))
  parts.all(box => box.y >= dialog.y and box.y + box.height <= dialog.y + dialog.height)
}

test "the result opens with the stars, the winner and the score in view, in every window" {
  set_time_limit(10m)
  tab = open_game()
  play_solo_sweeps(tab, 8)
  wait(1s)
  tab.press("escape")
  var hidden_in = List<(Int, Int)>()
  in_every_window(tab, (width, height) => {
    tab.press_in("Result", "enter")
    if not shows_all(tab, ".prize, dialog h2, .tally") { hidden_in.push((width, height)) }
    tab.press("escape")
  })

  expect hidden_in == []
  expect misfits(tab) == []
}

const phones = [(320, 480), (320, 513), (320, 568), (320, 641), (360, 640), (390, 844), (280, 800)]

// Chef Tunde saves a pepper for the last sweep, which makes the longest commentary.
test "the last sweep's controls fit every window, and all of the result fits a phone" {
  set_time_limit(10m)
  (address, score, last_orders, footnote) = each(
    ("/?market=albert&crowd=3", "25 to 33", "No last orders.", "2 of 60 went home hungry."),
    ("/?market=balogun&crowd=7", "19 to 36", "Last orders: 1 to 3.", "5 of 60 went home hungry."),
  )

  tab = open_with_touch_screen(address)
  play_solo_sweeps(tab, 7)
  expect tab.has_text(css(".commentary"), "Last orders at closing.") and misfits(tab) == []

  tab.resize(320, 568)
  tab.press("f")
  finish_turn()
  wait(1s)
  expect tab.texts(css(".tally, .last-orders, .footnote"))
    == [score, last_orders, "{footnote} A win earns a star."]
  tab.press("escape")
  expect cut_cards(tab, "Result", narrowest: 320) == []
}

// The tallest result has three buttons, at a touch screen's size, and a remark of two lines. A
// height of 513 is the least at which the outcome isn't pinned, and 641 the least with full
// spacing.
test "on a phone held either way, the tallest result shows the winner and every choice" {
  set_time_limit(10m)
  tab = open_with_touch_screen("/?market=albert&crowd=7")
  finish_day(tab)
  expect tab.count(css(".choices button")) == 3
  var hidden_in = List<(Int, Int)>()
  for (short, long) in phones {
    for (width, height) in [(short, long), (long, short)] {
      tab.press("escape")
      tab.resize(width, height)
      tab.press_in("Result", "enter")
      if not shows_all(tab, ".prize, dialog h2, .tally, .last-orders, .choices button") {
        hidden_in.push((width, height))
      }
    }
  }

  expect hidden_in == []
  tab.press("escape")
  expect cut_cards(tab, "Result", narrowest: 320) == []
}

test "a double click on a choice that lies over Fan spends no sweep" {
  set_time_limit(10m)
  tab = open_game()
  tab.resize(480, 280)
  fan = tab.bounding_box("Fan")
  finish_day(tab)
  choice = tab.bounding_box("On to Lagos")
  (x, y) = (choice.width - 8.0, choice.height / 2.0)
  expect fan.overlaps(BoundingBox { x: choice.x + x, y: choice.y + y, width: 1.0, height: 1.0 })
  tab.point_at("On to Lagos", x, y)
  tab.double_click("On to Lagos")
  expect tab.is_visible("Chef Tunde") and tab.is_enabled("Fan")
}

// The phones on which some of the card that this button brings back is out of view.
fn cut_cards(tab: BrowserTab, opener: Str, narrowest: Int = 0) -> List<(Int, Int)> {
  var found = List<(Int, Int)>()
  for (short, long) in phones.filter(phone => phone.0 >= narrowest) {
    for (width, height) in [(short, long), (long, short)] {
      tab.resize(width, height)
      tab.press_in(opener, "enter")
      is_whole = shows_all(tab, "dialog :is(h2, p, li, button)")
      if not is_whole or tab.overflows_horizontally(css("dialog")) { found.push((width, height)) }
      tab.press("escape")
    }
  }

  found
}

test "a match's controls fit every window, and both of its cards fit a phone held either way" {
  set_time_limit(15m)
  tab = open_with_touch_screen("/?market=albert&crowd=7&players=2")
  expect misfits(tab) == []
  play_match_sweeps(tab, 8)
  wait(1s)
  tab.press("escape")
  expect misfits(tab) == [] and cut_cards(tab, "Half time") == []

  tab.press_in("Half time", "enter")
  tab.press("enter")
  play_match_sweeps(tab, 4)
  expect misfits(tab) == []
  for key in ["p", "f"] { tab.press(key) }
  expect tab.has_text(css(".commentary"), "Mind their pepper!") and misfits(tab) == []

  tab.resize(320, 568)
  tab.press("f")
  finish_turn()
  play_match_sweeps(tab, 2)
  expect tab.has_text(css(".commentary"), "Last orders at closing.") and misfits(tab) == []
  for key in ["p", "f"] { tab.press(key) }
  expect tab.has_text(css(".commentary"), "pepper! Last orders") and misfits(tab) == []

  tab.resize(320, 568)
  tab.press("f")
  finish_turn()
  wait(1s)
  tab.press("escape")
  expect misfits(tab) == [] and cut_cards(tab, "Result") == []

  // There's no longer a match to lose.
  tab.reload()
  expect tab.browser_messages() == []
}
