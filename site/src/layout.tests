// All that the player needs is in the window without scrolling, whatever its shape.
import test_tabs { BrowserTab, css, wait }
import ./steps { finish_turn, open_game }

with test_tabs

// These run from a small phone, or a window that's zoomed in, to a desktop.
const widths = [320, 390, 480, 568, 640, 720, 844, 900, 1280]
const heights = [260, 300, 345, 400, 450, 500, 600, 900]

fn in_every_window(tab: BrowserTab, look: fn(Int, Int)) {
  for width in widths {
    for height in heights {
      // No phone is this small both ways.
      if max(width, height) < 480 { continue }
      tab.resize(width, height)
      look(width, height)
    }
  }
}

// The sizes of window in which something is cut off, or spills out of its place.
fn misfits(tab: BrowserTab) -> List<(Int, Int)> {
  var found = List<(Int, Int)>()
  in_every_window(tab, (width, height) => {
    parts = tab.bounding_boxes(css("header button, .score, #market, footer > *"))
    is_cut_off =
      parts.any(box => box.x + box.width > F64(width) or box.y + box.height > F64(height))
    if is_cut_off or tab.overflows_horizontally(css("html, .scoreboard")) {
      found.push((width, height))
    }
  })

  found
}

test "the scores, the market and the controls fit every window, in the demo and in a game" {
  set_time_limit(5m)
  expect misfits(open_game(each("/", "/?market=balogun&crowd=1"))) == []
}

test "the result opens with the stars, the winner and the score in view, in every window" {
  set_time_limit(10m)
  tab = open_game()
  for _ in 0..8 {
    tab.press("f")
    finish_turn()
  }

  wait(1s)
  tab.press("escape")
  var hidden_in = List<(Int, Int)>()
  in_every_window(tab, (width, height) => {
    tab.press_in("Result", "enter")
    dialog = tab.bounding_box(css("dialog"))
    parts = tab.bounding_boxes(css(".prize, dialog h2, .tally"))
    if parts.any(box => box.y < dialog.y or box.y + box.height > dialog.y + dialog.height) {
      hidden_in.push((width, height))
    }

    tab.press("escape")
  })

  expect hidden_in == []
  expect misfits(tab) == []
}
