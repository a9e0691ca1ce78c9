import test_tabs { BrowserTab, TestColor, css, open_tab, wait }
import ./picture/camera { Camera }
import ./rules/floors { at }
import ./rules/vector { Vector }

with test_tabs

fn pixel_of(tab: BrowserTab, place: Vector) -> Vector {
  box = tab.bounding_box(css("#market"))
  camera = Camera { width: box.width, height: box.height }
  camera.on_screen(place) * camera.pixels_per_cell()
}

fn color_of(tab: BrowserTab, place: Vector) -> TestColor {
  pixel = pixel_of(tab, place)
  tab.color_at(css("#market"), pixel.x, pixel.y)
}

test "the market is drawn to fit a desktop or a phone" {
  tab = open_tab("/")
  (width, height) = each((1280, 800), (390, 800))
  tab.resize(width, height)
  wait(100ms)
  expect not tab.overflows_horizontally(css("html"))
  expect color_of(tab, at(20.0, 2.7)).r > 110 and color_of(tab, at(20.0, 3.6)).r < 90
}

test "each pot has its cook's color" {
  tab = open_tab("/")
  wait(100ms)
  (mine, theirs) = (color_of(tab, at(10.5, 27.27)), color_of(tab, at(76.5, 27.27)))
  expect mine.r > 200 and mine.b < 100
  expect theirs.r < 100 and theirs.b > 200
}
