#!/usr/bin/env python3
"""Challenges a friend on the built site, $SITE, with clipboards that test_tabs doesn't have."""
import contextlib
import time

from chromium import expect, open_tab
from steps import click, finish_sweep, hurry, press, texts, wait_frames

PHONES = [(390, 664), (664, 390)]

# The points of the market, the toolbar and the controls at which a press would hit something else.
COVERED_POINTS = """[...document.querySelectorAll('#market, .toolbar button, footer button')]
  .flatMap(control => {
    const {x, y, width, height} = control.getBoundingClientRect()
    const shares = [0.15, 0.5, 0.85]
    return shares
      .flatMap(across => shares.map(down => [x + across * width, y + down * height]))
      .filter(point => !control.contains(document.elementFromPoint(...point)))
  })"""

# The notice's text, if every letter of it is on top and in view.
READABLE_NOTICE = """(() => {
  const walker = document.createTreeWalker(document.body, NodeFilter.SHOW_TEXT)
  while (walker.nextNode()) {
    const text = walker.currentNode, letter = new Range()
    if (!/^(Link copied|Send them)/.test(text.data)) continue
    for (let i = 0; i < text.length; i++) {
      letter.setStart(text, i)
      letter.setEnd(text, i + 1)
      const {x, y, width, height} = letter.getBoundingClientRect()
      const found = document.elementFromPoint(x + width / 2, y + height / 2)
      if (found != text.parentElement) return null
    }
    return text.data
  }
})()"""


@contextlib.contextmanager
def open_phone(address):
    with open_tab() as tab:
        hurry(tab)
        tab.call("Emulation.setTouchEmulationEnabled", enabled=True)
        tab.resize(*PHONES[0])
        tab.open_game(address)
        yield tab


def finish_day(tab):
    for _ in range(8):
        press(tab, "f")
        finish_sweep(tab)
    tab.wait_until("document.querySelector('.closing')")


def challenge(tab, answer):
    """`answer` is the promise that the clipboard gives, in JavaScript."""
    tab.evaluate(f"navigator.clipboard.writeText = () => {answer}")
    click(tab, "dialog .link")


COPIED = "Promise.resolve()"
REFUSED = "Promise.reject(new DOMException('', 'NotAllowedError'))"
UNANSWERED = "new Promise((_, reject) => window.refuse = reject)"


def expect_clear_controls(tab):
    # A new score bounces over the edge of the toolbar for a moment.
    tab.wait_until("!document.querySelector('.scoreboard').getAnimations({subtree: true}).length")
    for size in PHONES:
        tab.resize(*size)
        wait_frames(tab, 2)
        expect(tab.evaluate(COVERED_POINTS), [])


def test_a_link_that_was_refused_stays_on_the_result_and_not_on_the_next_game():
    with open_phone("/?market=makola&crowd=7") as tab:
        finish_day(tab)
        challenge(tab, REFUSED)
        time.sleep(15)
        link = f"{tab.origin}/?market=makola&crowd=7"
        expect(tab.evaluate(READABLE_NOTICE), f"Send them this link: {link}")
        click(tab, ".choices button")
        expect(texts(tab, ".clock b"), ["Sweep 1 of 8"])
        expect_clear_controls(tab)


def test_no_way_out_of_the_result_takes_anything_of_it_along():
    """Each way out follows every answer, and the last only comes once the result has gone."""
    ways_out = [
        [".choices :first-child"],
        [".choices :nth-child(3)"],
        [".choices :nth-child(2)"],
        [".toolbar button", "dialog .albert"],
    ]
    with open_phone("/?market=makola&crowd=2") as tab:
        for selectors in ways_out:
            finish_day(tab)
            expect(tab.evaluate(READABLE_NOTICE), None)
            for answer in [COPIED, REFUSED, UNANSWERED]:
                challenge(tab, answer)
            for selector in selectors:
                click(tab, selector)
            tab.evaluate("refuse(new DOMException('', 'NotAllowedError'))")
            expect(texts(tab, ".clock b"), ["Sweep 1 of 8"])
            expect_clear_controls(tab)


test_a_link_that_was_refused_stays_on_the_result_and_not_on_the_next_game()
test_no_way_out_of_the_result_takes_anything_of_it_along()
