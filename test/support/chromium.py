"""Drives the built page in Chromium, for what a page test can't make a browser do."""
import contextlib
import functools
import http.server
import json
import os
import shutil
import signal
import subprocess
import sys
import tempfile
import threading
import time

TIME_LIMIT = 300
ONE_STONE = "g19-s1-g380-T287"


class Tab:
    """One tab, and the DevTools connection to its browser."""

    def __init__(self, browser, address):
        self.browser, self.address = browser, address
        self.last_id, self.unread, self.session = 0, b"", None
        target = self.send("Target.createTarget", url="about:blank")["targetId"]
        self.session = self.send("Target.attachToTarget", targetId=target, flatten=True)["sessionId"]

    def send(self, method, **params):
        self.last_id += 1
        message = {"id": self.last_id, "method": method, "params": params}
        if self.session and not method.startswith("Browser."):
            message["sessionId"] = self.session
        self.browser.stdin.write(json.dumps(message).encode() + b"\0")
        self.browser.stdin.flush()
        while (reply := self.receive()).get("id") != self.last_id:
            pass
        assert "error" not in reply, reply
        return reply["result"]

    def receive(self):
        while b"\0" not in self.unread:
            more = self.browser.stdout.read1()
            assert more, "Chromium has stopped"
            self.unread += more
        message, self.unread = self.unread.split(b"\0", 1)
        return json.loads(message)

    def run(self, script):
        """The value of some JavaScript in the page."""
        reply = self.send("Runtime.evaluate", expression=script, awaitPromise=True, returnByValue=True)
        assert "exceptionDetails" not in reply, reply
        return reply["result"].get("value")

    def wait_for(self, script):
        while not self.run(script):
            time.sleep(0.05)

    def open(self, width, height, garden=None, is_phone=False):
        """Loads the page afresh, with only this garden saved."""
        self.send("Emulation.setDeviceMetricsOverride", width=width, height=height, deviceScaleFactor=1, mobile=is_phone)
        self.send("Emulation.setTouchEmulationEnabled", enabled=is_phone, maxTouchPoints=5)
        self.send("Page.navigate", url=f"{self.address}/icon.svg")
        self.wait_for("location.pathname == '/icon.svg'")
        self.run("localStorage.clear()")
        if garden:
            self.run(f"localStorage.garden = JSON.stringify('{garden}')")
        self.send("Page.navigate", url=self.address)
        self.wait_for("!!document.querySelector('#courtyard[width]')")

    def text(self, selector):
        return self.run(f"document.querySelector({selector!r}).textContent")

    def saved(self):
        return json.loads(self.run("localStorage.garden"))

    def box(self, selector):
        return self.run(f"document.querySelector({selector!r}).getBoundingClientRect().toJSON()")

    def point_at(self, x, y):
        self.send("Input.dispatchMouseEvent", type="mouseMoved", x=x, y=y)

    def click_at(self, x, y):
        self.point_at(x, y)
        for kind in ["mousePressed", "mouseReleased"]:
            self.send("Input.dispatchMouseEvent", type=kind, x=x, y=y, button="left", clickCount=1)

    def click_middle(self, box):
        self.click_at(box["x"] + box["width"] / 2, box["y"] + box["height"] / 2)

    def click(self, selector):
        self.click_middle(self.box(selector))

    def choose_tool(self, name):
        tool = f"[...document.querySelectorAll('.tool')].find(it => it.textContent == {name!r})"
        self.click_middle(self.run(f"{tool}.getBoundingClientRect().toJSON()"))

    def click_cell(self, x, y, announced):
        """Clicks a pixel of the window, once the page has said which cell that is, and what's on it."""
        self.point_at(x, y)
        self.run("new Promise(requestAnimationFrame)")
        assert self.text(".cursor") == announced, self.text(".cursor")
        self.click_at(x, y)

    def colors(self, box, every=1):
        """What the screen shows in a box, as the red, green and blue of every so many pixels."""
        return self.run("""(async (png, box, every) => {
            const shot = await createImageBitmap(new Blob([Uint8Array.from(atob(png), c => c.charCodeAt(0))]))
            const pen = new OffscreenCanvas(shot.width, shot.height).getContext("2d", { willReadFrequently: true })
            pen.drawImage(shot, 0, 0)
            const { data } = pen.getImageData(box.x, box.y, box.width, box.height), colors = []
            for (let at = 0; at < data.length; at += 4 * every) colors.push([...data.slice(at, at + 3)])
            return colors
        })(...%s)""" % json.dumps([self.send("Page.captureScreenshot", optimizeForSpeed=True)["data"], box, every]))


class QuietHandler(http.server.SimpleHTTPRequestHandler):
    def log_message(self, *_):
        pass


@contextlib.contextmanager
def open_tab(flags=()):
    """Serves the site that `stet test --scripts` has built, and starts a browser for it."""
    program = os.environ.get("CHROME_PATH") or shutil.which("chromium") or shutil.which("google-chrome")
    assert program, "this needs Chromium, on PATH or in CHROME_PATH"
    signal.signal(signal.SIGALRM, lambda *_: sys.exit(f"this took over {TIME_LIMIT} seconds"))
    signal.alarm(TIME_LIMIT)
    handler = functools.partial(QuietHandler, directory=os.environ["SITE"])
    server = http.server.ThreadingHTTPServer(("127.0.0.1", 0), handler)
    threading.Thread(target=server.serve_forever, daemon=True).start()
    with tempfile.TemporaryDirectory(ignore_cleanup_errors=True) as profile:
        # Chromium reads its commands from descriptor 3, and answers on 4.
        browser = subprocess.Popen(
            ["sh", "-c", 'exec "$@" 3<&0 4>&1 >/dev/null 2>&1', "sh", program, "--headless", "--no-sandbox"]
            + ["--disable-background-networking", "--remote-debugging-pipe", f"--user-data-dir={profile}", *flags],
            stdin=subprocess.PIPE,
            stdout=subprocess.PIPE,
        )
        try:
            yield Tab(browser, f"http://127.0.0.1:{server.server_port}")
        finally:
            browser.terminate()
            browser.wait()
