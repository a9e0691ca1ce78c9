#!/usr/bin/env python3
"""Plays the built site, $SITE, with a pen. test_tabs has none, so this drives Chromium itself."""
import random

from chromium import expect, open_tab


class Pen:
    def __init__(self, tab):
        self.tab, self.at, self.is_down = tab, None, False

    def send(self, type, **more):
        self.tab.call(
            "Input.dispatchMouseEvent",
            type=type, pointerType="pen", buttons=int(self.is_down), force=0.5 * self.is_down,
            **self.at, **more,
        )

    def move(self, place):
        self.at = place
        self.send("mouseMoved", button="left" if self.is_down else "none")

    def down(self, place, count=1):
        self.move(place)
        self.is_down = True
        self.send("mousePressed", button="left", clickCount=count)

    def up(self):
        self.is_down = False
        self.send("mouseReleased", button="left", clickCount=1)


class Finger:
    def __init__(self, tab):
        self.tab, self.is_down = tab, False

    def send(self, type, *points):
        self.tab.call("Input.dispatchTouchEvent", type=type, touchPoints=points)

    def move(self, place):
        if self.is_down:
            self.send("touchMove", place)

    def down(self, place, count=1):
        self.is_down = True
        self.send("touchStart", place)

    def up(self):
        self.is_down = False
        self.send("touchEnd")


def controls(tab):
    """The sweep's number, its aim, and whether it has begun, once the page has caught up."""
    return tab.evaluate("""(async () => {
      for (const _ of [1, 2]) await new Promise(requestAnimationFrame)
      const find = selector => document.querySelector(selector)
      const texts = ['.clock b', '.aim b', '.aim small'].map(part => find(part).textContent)
      return [...texts, find('.fan').ariaDisabled == 'true' ? 'fanning' : 'aiming'].join(', ')
    })()""")


def test_a_pen_aims_and_only_fan_spends_the_sweep(tab):
    tab.open_game()
    pen = Pen(tab)
    pen.down(tab.place("#market", 0.5, 0.7))
    # This is 24 cells east of the near pot and 18 north, as in board.tests.
    pen.move(tab.place("#market", 34.5 / 87, 7.5 / 51))
    pen.up()
    pen.move(tab.place("#market", 0.8, 0.9))
    expect(controls(tab), "Sweep 1 of 8, Strength 45, 37° left, aiming")
    pen.down(tab.place(".fan", 0.5, 0.5))
    pen.up()
    expect(controls(tab), "Sweep 1 of 8, Strength 45, 37° left, fanning")


def scribble(tab, pointer):
    """Hovers, taps and drags at random, some in quick pairs and some off the edge of the market.

    It's the same every time, and returns what the controls said after each move.
    """
    tab.open_game()
    rng, seen = random.Random(1), []

    def anywhere(overshoot=0.0):
        low, high = 0.02 - overshoot, 0.98 + overshoot
        return tab.place("#market", rng.uniform(low, high), rng.uniform(low, high))

    for _ in range(20):
        pointer.down(anywhere(), count=rng.choice([1, 2]))
        seen.append(controls(tab))
        for _ in range(rng.randrange(3)):
            pointer.move(anywhere(overshoot=0.04))
            seen.append(controls(tab))
        pointer.up()
        seen.append(controls(tab))
        pointer.move(anywhere(overshoot=0.04))
        seen.append(controls(tab))
    return seen


def test_a_pen_does_just_what_a_finger_does(tab):
    by_finger = scribble(tab, Finger(tab))
    assert len(set(by_finger)) > 20, "the finger hardly aimed"
    assert all(seen.endswith("aiming") for seen in by_finger), "the finger fanned"
    for found, expected in zip(scribble(tab, Pen(tab)), by_finger):
        expect(found, expected)


def test_a_hovering_pen_leaves_the_aim_while_a_hand_rests_on_the_market(tab):
    tab.open_game()
    hand = Finger(tab)
    hand.down(tab.place("#market", 0.5, 0.7))
    before = controls(tab)
    Pen(tab).move(tab.place("#market", 0.3, 0.2))
    expect(controls(tab), before)
    hand.up()


with open_tab() as tab:
    test_a_pen_does_just_what_a_finger_does(tab)
    test_a_hovering_pen_leaves_the_aim_while_a_hand_rests_on_the_market(tab)
    test_a_pen_aims_and_only_fan_spends_the_sweep(tab)
