#!/usr/bin/env python3
"""Plays the built site, $SITE, with a pen. test_tabs has none, so this drives Chromium itself."""
import functools
import http.server
import json
import os
import random
import shutil
import subprocess
import tempfile
import threading
import time


class Tab:
    """A tablet's window, in a Chromium that reads DevTools commands from a pipe."""

    def __init__(self, chromium, profile, origin):
        flags = ["--headless", "--remote-debugging-pipe", f"--user-data-dir={profile}"]
        if os.geteuid() == 0:
            flags.append("--no-sandbox")  # Chromium has no sandbox for root.
        self.process = subprocess.Popen(
            ["sh", "-c", 'exec "$@" 3<&0 4>&1 </dev/null >/dev/null 2>&1', "sh", chromium, *flags],
            stdin=subprocess.PIPE,
            stdout=subprocess.PIPE,
        )
        self.origin, self.session, self.last_id = origin, {}, 0
        target = self.call("Target.createTarget", url="about:blank")
        self.session = self.call("Target.attachToTarget", flatten=True, **target)
        self.call(
            "Emulation.setDeviceMetricsOverride",
            width=900, height=640, deviceScaleFactor=1, mobile=False,
        )

    def call(self, method, **params):
        self.last_id += 1
        command = {"id": self.last_id, "method": method, "params": params, **self.session}
        self.process.stdin.write(json.dumps(command).encode() + b"\0")
        self.process.stdin.flush()
        while True:
            message = b""
            while (byte := self.process.stdout.read(1)) != b"\0":
                assert byte, "Chromium has gone"
                message += byte
            reply = json.loads(message)
            if reply.get("id") == self.last_id:
                assert "result" in reply, reply
                return reply["result"]

    def evaluate(self, code):
        options = {"awaitPromise": True, "returnByValue": True}
        return self.call("Runtime.evaluate", expression=code, **options)["result"].get("value")

    def wait_until(self, condition):
        deadline = time.monotonic() + 120
        while not self.evaluate(f"Boolean({condition})"):
            assert time.monotonic() < deadline, f"waited in vain for {condition}"
            time.sleep(0.05)

    def open_game(self):
        self.call("Page.navigate", url=f"{self.origin}/?market=makola&crowd=2")
        self.wait_until("document.querySelector('.hint')")

    def place(self, selector, across, down):
        """A point of an element, given as shares of its width and its height."""
        element = f"document.querySelector('{selector}')"
        box = self.evaluate(f"{element}.getBoundingClientRect().toJSON()")
        x, y = box["x"] + across * box["width"], box["y"] + down * box["height"]
        return {"x": round(x), "y": round(y)}

    def controls(self):
        """The sweep's number, its aim, and whether it has begun, once the page has caught up."""
        return self.evaluate("""(async () => {
          for (const _ of [1, 2]) await new Promise(requestAnimationFrame)
          const find = selector => document.querySelector(selector)
          const texts = ['.clock b', '.aim b', '.aim small'].map(part => find(part).textContent)
          return [...texts, find('.fan').ariaDisabled == 'true' ? 'fanning' : 'aiming'].join(', ')
        })()""")

    def close(self):
        self.process.stdin.close()
        self.process.wait()


class Pen:
    def __init__(self, tab):
        self.tab, self.at, self.is_down = tab, None, False

    def send(self, type, **more):
        self.tab.call(
            "Input.dispatchMouseEvent",
            type=type, pointerType="pen", buttons=int(self.is_down), force=0.5 * self.is_down,
            **self.at, **more,
        )

    def move(self, place):
        self.at = place
        self.send("mouseMoved", button="left" if self.is_down else "none")

    def down(self, place, count=1):
        self.move(place)
        self.is_down = True
        self.send("mousePressed", button="left", clickCount=count)

    def up(self):
        self.is_down = False
        self.send("mouseReleased", button="left", clickCount=1)


class Finger:
    def __init__(self, tab):
        self.tab, self.is_down = tab, False

    def send(self, type, *points):
        self.tab.call("Input.dispatchTouchEvent", type=type, touchPoints=points)

    def move(self, place):
        if self.is_down:
            self.send("touchMove", place)

    def down(self, place, count=1):
        self.is_down = True
        self.send("touchStart", place)

    def up(self):
        self.is_down = False
        self.send("touchEnd")


def expect(found, expected):
    assert found == expected, f"found {found!r}, but expected {expected!r}"


def test_a_pen_aims_and_only_fan_spends_the_sweep(tab):
    tab.open_game()
    pen = Pen(tab)
    pen.down(tab.place("#market", 0.5, 0.7))
    # This is 24 cells east of the player's pot and 18 north, as in board.tests.
    pen.move(tab.place("#market", 34.5 / 87, 7.5 / 51))
    pen.up()
    pen.move(tab.place("#market", 0.8, 0.9))
    expect(tab.controls(), "Sweep 1 of 8, Strength 45, 37° left, aiming")
    pen.down(tab.place(".fan", 0.5, 0.5))
    pen.up()
    expect(tab.controls(), "Sweep 1 of 8, Strength 45, 37° left, fanning")


def scribble(tab, pointer):
    """Hovers, taps and drags at random, some in quick pairs and some off the edge of the market.

    It's the same every time, and returns what the controls said after each move.
    """
    tab.open_game()
    rng, seen = random.Random(1), []

    def anywhere(overshoot=0.0):
        low, high = 0.02 - overshoot, 0.98 + overshoot
        return tab.place("#market", rng.uniform(low, high), rng.uniform(low, high))

    for _ in range(20):
        pointer.down(anywhere(), count=rng.choice([1, 2]))
        seen.append(tab.controls())
        for _ in range(rng.randrange(3)):
            pointer.move(anywhere(overshoot=0.04))
            seen.append(tab.controls())
        pointer.up()
        seen.append(tab.controls())
        pointer.move(anywhere(overshoot=0.04))
        seen.append(tab.controls())
    return seen


def test_a_pen_does_just_what_a_finger_does(tab):
    by_finger = scribble(tab, Finger(tab))
    assert len(set(by_finger)) > 20, "the finger hardly aimed"
    assert all(seen.endswith("aiming") for seen in by_finger), "the finger fanned"
    for found, expected in zip(scribble(tab, Pen(tab)), by_finger):
        expect(found, expected)


def test_a_hovering_pen_leaves_the_aim_while_a_hand_rests_on_the_market(tab):
    tab.open_game()
    hand = Finger(tab)
    hand.down(tab.place("#market", 0.5, 0.7))
    before = tab.controls()
    Pen(tab).move(tab.place("#market", 0.3, 0.2))
    expect(tab.controls(), before)
    hand.up()


class QuietHandler(http.server.SimpleHTTPRequestHandler):
    def log_message(self, *_):
        pass


def main():
    names = [os.environ.get("CHROME_PATH", ""), "chromium", "chromium-browser", "google-chrome"]
    chromium = next(filter(None, map(shutil.which, names)), None)
    assert chromium, "Chromium isn't on PATH"
    handler = functools.partial(QuietHandler, directory=os.environ["SITE"])
    server = http.server.ThreadingHTTPServer(("127.0.0.1", 0), handler)
    threading.Thread(target=server.serve_forever, daemon=True).start()
    with tempfile.TemporaryDirectory(ignore_cleanup_errors=True) as profile:
        tab = Tab(chromium, profile, f"http://127.0.0.1:{server.server_port}")
        try:
            test_a_pen_does_just_what_a_finger_does(tab)
            test_a_hovering_pen_leaves_the_aim_while_a_hand_rests_on_the_market(tab)
            test_a_pen_aims_and_only_fan_spends_the_sweep(tab)
        finally:
            tab.close()


main()
