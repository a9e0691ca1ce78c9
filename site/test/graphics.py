#!/usr/bin/env python3
"""Restarts Chromium's graphics under the built site, $SITE, which test_tabs can't do."""
import contextlib
import random

from chromium import expect, open_tab
from steps import click, finish_sweep, hurry, press, texts, wait_frames

# This draws the same new crowds every time, and keeps hold of each canvas that the page draws on,
# even one that's off the screen.
PRELUDE = """
  let seed = 1
  crypto.getRandomValues = numbers => {
    numbers.forEach((_, i) => numbers[i] = seed = seed * 48271 % 2147483647)
    return numbers
  }

  window.contexts = new Set()
  window.losses = 0
  const getContext = HTMLCanvasElement.prototype.getContext
  HTMLCanvasElement.prototype.getContext = function (...options) {
    const context = getContext.apply(this, options)
    if (!contexts.has(context)) this.addEventListener('contextlost', () => losses++)
    contexts.add(context)
    return context
  }
"""

# It reads a copy, since Chromium takes a canvas off the GPU if it's often read.
READ_PICTURES = """Promise.all([...document.querySelectorAll('canvas')].map(async canvas => {
  const {width, height} = canvas
  const copy = new OffscreenCanvas(width, height).getContext('2d', {willReadFrequently: true})
  copy.drawImage(canvas, 0, 0)
  const pixels = copy.getImageData(0, 0, width, height).data
  let painted = 0
  for (let alpha = 3; alpha < pixels.length; alpha += 4) painted += pixels[alpha] > 0
  const digest = new Uint32Array(await crypto.subtle.digest('SHA-1', pixels))[0]
  return {width, height, painted: painted / (width * height), digest}
}))"""


@contextlib.contextmanager
def open_page(address, is_still=True):
    """With less motion, a game that's waiting for its player looks the same on every frame."""
    with open_tab() as tab:
        hurry(tab)
        tab.before_each_page(PRELUDE)
        motion = {"name": "prefers-reduced-motion", "value": "reduce" if is_still else ""}
        tab.call("Emulation.setEmulatedMedia", features=[motion])
        tab.open_game(address)
        yield tab


def pictures(tab):
    """Each canvas's size, the share of it that's painted, and a digest of its pixels."""
    # A sale takes under 1.5 s of the page's time to fade, and these frames take more than that.
    wait_frames(tab, 12)
    return tab.evaluate(READ_PICTURES)


def crash_graphics(tab):
    """Returns once the page has lost its canvases, which Chromium gives back in half a second."""
    tab.evaluate("losses = 0")
    tab.call("Browser.crashGpuProcess")
    tab.wait_until("losses > 0")


def wait_for_graphics(tab):
    tab.wait_until("[...contexts].every(context => !context.isContextLost())")


def restart_graphics(tab):
    crash_graphics(tab)
    wait_for_graphics(tab)


def expect_a_restart_to_change_nothing(tab):
    before = pictures(tab), texts(tab, "main")
    expect({picture["painted"] for picture in before[0]}, {1})
    restart_graphics(tab)
    expect((pictures(tab), texts(tab, "main")), before)


def test_a_solo_game_goes_on_through_restarts():
    with open_page("/?market=makola&crowd=7") as tab:
        press(tab, "f")
        finish_sweep(tab)
        expect_a_restart_to_change_nothing(tab)
        expect(texts(tab, ".score b, .clock b"), ["2", "0", "Sweep 2 of 8"])
        for sweep in range(2, 9):
            press(tab, "f")
            if sweep == 3:
                restart_graphics(tab)
                expect(pictures(tab)[0]["painted"], 1)
            finish_sweep(tab)
        tab.wait_until("document.querySelector('.tally')")
        expect_a_restart_to_change_nothing(tab)
        expect(texts(tab, ".tally"), ["26 to 27"])


def test_a_match_on_a_phone_keeps_the_sweep_that_was_set():
    with open_page("/?market=makola&crowd=2&players=2") as tab:
        tab.resize(390, 664)
        press(tab, "p", "f")
        expect_a_restart_to_change_nothing(tab)
        expect(texts(tab, "#turn"), ["Blue's turn"])
        press(tab, "f")
        finish_sweep(tab)
        expect(texts(tab, ".score b, #turn, .pepper"), ["3", "3", "Blue's turn", "Pepper ×2"])
        press(tab, "f")
        expect(texts(tab, "#turn, .pepper"), ["Orange's turn", "Pepper ×1"])


def test_the_demo_returns():
    with open_page("/", is_still=False) as tab:
        pictures(tab)
        restart_graphics(tab)
        expect(pictures(tab)[0]["painted"], 1)


def test_every_picture_in_markets_returns():
    with open_page("/?market=makola&crowd=7") as tab:
        click(tab, ".toolbar button")
        expect(len(pictures(tab)), 5)
        expect_a_restart_to_change_nothing(tab)


def test_no_canvas_that_is_wiped_by_itself_spoils_a_picture():
    """A browser that's short of memory needn't take them all, or give them all back at once."""
    with open_page("/?market=albert&crowd=7") as tab:
        click(tab, ".toolbar button")
        before = pictures(tab)
        for index in range(tab.evaluate("contexts.size")):
            # After one is wiped, the page may stop using the others, so it starts afresh.
            tab.open_game("/?market=albert&crowd=7")
            click(tab, ".toolbar button")
            tab.evaluate(f"""{{
              const context = [...contexts][{index}]
              context.canvas.dispatchEvent(new Event('contextlost'))
              context.reset()
              context.canvas.dispatchEvent(new Event('contextrestored'))
            }}""")
            expect(pictures(tab), before)


def choose_market(tab, name):
    if not texts(tab, "dialog"):
        click(tab, ".toolbar button")
    click(tab, f"dialog .{name}")


def toggle_markets(tab):
    click(tab, "dialog .ghost" if texts(tab, "dialog") else ".toolbar button")


def turn_the_window(tab):
    tab.resize(*tab.evaluate("[innerHeight, innerWidth]"))


def sweep(tab):
    if texts(tab, "dialog"):
        toggle_markets(tab)
    press(tab, "p", "f", "f")


STEPS = [
    sweep,
    toggle_markets,
    turn_the_window,
    lambda tab: choose_market(tab, "balogun"),
    lambda tab: choose_market(tab, "sandaga"),
]


def restart_before(tab, step):
    restart_graphics(tab)
    step(tab)


def restart_around(tab, step):
    crash_graphics(tab)
    step(tab)
    wait_for_graphics(tab)


def restart_after(tab, step):
    step(tab)
    restart_graphics(tab)


def restart_unseen(tab, step):
    """Chromium only tells a hidden page what it has lost once it's shown again."""
    step(tab)
    other_tab = tab.call("Target.createTarget", url="about:blank")
    tab.wait_until("document.hidden")
    tab.evaluate("losses = 0")
    tab.call("Browser.crashGpuProcess")
    tab.call("Target.closeTarget", **other_tab)
    tab.wait_until("losses > 0")
    wait_for_graphics(tab)


def play(moves):
    """Returns all that the page shows after each move."""
    with open_page("/?market=makola&crowd=2&players=2") as tab:
        tab.resize(640, 400)
        seen = []
        for take, step in moves:
            take(tab, step)
            finish_sweep(tab)
            seen.append((pictures(tab), texts(tab, "main")))
        return seen


def test_a_session_with_restarts_shows_just_what_one_without_does():
    """Each kind of step meets each timing of a restart, in an order that's the same every time."""
    timings = [restart_before, restart_around, restart_after, restart_unseen]
    moves = [(take, step) for take in timings for step in STEPS]
    random.Random(1).shuffle(moves)
    undisturbed = play([(lambda tab, step: step(tab), step) for _, step in moves])
    for found, expected in zip(play(moves), undisturbed):
        expect(found, expected)


test_a_solo_game_goes_on_through_restarts()
test_a_match_on_a_phone_keeps_the_sweep_that_was_set()
test_the_demo_returns()
test_every_picture_in_markets_returns()
test_no_canvas_that_is_wiped_by_itself_spoils_a_picture()
test_a_session_with_restarts_shows_just_what_one_without_does()
