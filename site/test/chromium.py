"""Drives the built site, $SITE, in Chromium, for the scripts that need more than test_tabs has."""
import contextlib
import functools
import http.server
import json
import os
import shutil
import subprocess
import tempfile
import threading
import time


class Tab:
    """A tablet's window, in a Chromium that reads DevTools commands from a pipe."""

    def __init__(self, chromium, profile, origin):
        flags = ["--headless", "--remote-debugging-pipe", f"--user-data-dir={profile}"]
        flags.append("--disable-gpu-process-crash-limit")  # Otherwise it quits at the sixth.
        if os.geteuid() == 0:
            flags.append("--no-sandbox")  # Chromium has no sandbox for root.
        self.process = subprocess.Popen(
            ["sh", "-c", 'exec "$@" 3<&0 4>&1 </dev/null >/dev/null 2>&1', "sh", chromium, *flags],
            stdin=subprocess.PIPE,
            stdout=subprocess.PIPE,
        )
        self.origin, self.session, self.last_id = origin, {}, 0
        target = self.call("Target.createTarget", url="about:blank")
        self.session = self.call("Target.attachToTarget", flatten=True, **target)
        self.resize(900, 640)

    def call(self, method, **params):
        self.last_id += 1
        command = {"id": self.last_id, "method": method, "params": params, **self.session}
        self.process.stdin.write(json.dumps(command).encode() + b"\0")
        self.process.stdin.flush()
        while True:
            message = b""
            while (byte := self.process.stdout.read(1)) != b"\0":
                assert byte, "Chromium has gone"
                message += byte
            reply = json.loads(message)
            if reply.get("id") == self.last_id:
                assert "result" in reply, reply
                return reply["result"]

    def evaluate(self, code):
        options = {"awaitPromise": True, "returnByValue": True}
        return self.call("Runtime.evaluate", expression=code, **options)["result"].get("value")

    def wait_until(self, condition):
        deadline = time.monotonic() + 120
        while not self.evaluate(f"Boolean({condition})"):
            assert time.monotonic() < deadline, f"waited in vain for {condition}"
            time.sleep(0.05)

    def before_each_page(self, code):
        self.call("Page.enable")
        self.call("Page.addScriptToEvaluateOnNewDocument", source=code)

    def resize(self, width, height):
        self.call(
            "Emulation.setDeviceMetricsOverride",
            width=width, height=height, deviceScaleFactor=1, mobile=False,
        )

    def open_game(self, address="/?market=makola&crowd=2"):
        self.call("Page.navigate", url=self.origin + address)
        self.wait_until("document.querySelector('footer')")

    def place(self, selector, across, down):
        """A point of an element, given as shares of its width and its height."""
        element = f"document.querySelector('{selector}')"
        box = self.evaluate(f"{element}.getBoundingClientRect().toJSON()")
        x, y = box["x"] + across * box["width"], box["y"] + down * box["height"]
        return {"x": round(x), "y": round(y)}

    def close(self):
        self.process.stdin.close()
        self.process.wait()


def expect(found, expected):
    assert found == expected, f"found {found!r}, but expected {expected!r}"


class QuietHandler(http.server.SimpleHTTPRequestHandler):
    def log_message(self, *_):
        pass


@contextlib.contextmanager
def open_tab():
    """Serves the site, and opens a blank tab in a browser of its own."""
    names = [os.environ.get("CHROME_PATH", ""), "chromium", "chromium-browser", "google-chrome"]
    chromium = next(filter(None, map(shutil.which, names)), None)
    assert chromium, "Chromium isn't on PATH"
    handler = functools.partial(QuietHandler, directory=os.environ["SITE"])
    server = http.server.ThreadingHTTPServer(("127.0.0.1", 0), handler)
    threading.Thread(target=server.serve_forever, daemon=True).start()
    with tempfile.TemporaryDirectory(ignore_cleanup_errors=True) as profile:
        tab = Tab(chromium, profile, f"http://127.0.0.1:{server.server_port}")
        try:
            yield tab
        finally:
            tab.close()
