// The notice that a challenge's link was copied. test/challenge.py has a clipboard that refuses.
import test_tabs { css, wait }
import ./steps { finish_day, open_with_touch_screen }

with test_tabs

test "the notice of a copied link goes by itself, and doesn't block the next game" {
  set_time_limit(10m)
  tab = open_with_touch_screen("/?market=makola&crowd=7")
  (width, height) = each((390, 664), (664, 390))
  tab.resize(width, height)
  finish_day(tab)
  tab.tap("Challenge a friend to this crowd")
  choices = tab.bounding_box(css(".choices"))
  wait(6s)
  expect not tab.is_visible("Link copied.") and tab.bounding_box(css(".choices")) == choices

  tab.tap("Challenge a friend to this crowd")
  expect tab.is_visible("Link copied.")
  tab.tap("Try this crowd again")
  wait(1s)

  // `tap` would wait for whatever is in the way to go.
  fan = tab.bounding_box("Fan")
  tab.finger_down(css("html"), fan.x + fan.width / 2.0, fan.y + fan.height / 2.0)
  tab.finger_up()
  expect tab.is_visible("Sweep 1 of 8") and tab.is_disabled("Fan")
}
