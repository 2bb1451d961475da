"""Drives the built site in Chromium, for what a page test can't do: glide, stay zoomed in, or use a pen
or the middle button. Each of the other scripts here checks one rule, which its first lines give.

Points are in pixels of the screen, from its top left corner, however the page is zoomed.
"""
import contextlib
import functools
import http.server
import json
import os
import shutil
import subprocess
import tempfile
import threading
import time


class QuietHandler(http.server.SimpleHTTPRequestHandler):
    def log_message(self, *_):
        pass


class Tab:
    """One tab at a time, on a phone or a desktop, with fingers, a pen or a mouse."""

    def __init__(self, chromium, address):
        self.chromium, self.address = chromium, address
        self.calls, self.session, self.context, self.unread = 0, None, None, b""

        # Chromium multiplies a touch's point by the zoom.
        self.scale = 1

    def call(self, method, **params):
        self.calls += 1
        request = {"id": self.calls, "method": method, "params": params}
        if not method.startswith(("Target.", "Browser.")):
            request["sessionId"] = self.session
        self.chromium.stdin.write(json.dumps(request).encode() + b"\0")
        while True:
            while b"\0" not in self.unread:
                more = self.chromium.stdout.read(65536)
                assert more, "Chromium has stopped"
                self.unread += more
            message, self.unread = self.unread.split(b"\0", 1)
            reply = json.loads(message)
            if reply.get("id") == self.calls:
                assert "error" not in reply, reply
                return reply["result"]

    def ask(self, script):
        reply = self.call("Runtime.evaluate", expression=script, returnByValue=True, awaitPromise=True)
        assert "exceptionDetails" not in reply, reply
        return reply["result"].get("value")

    def wait_until(self, script):
        deadline = time.time() + 20
        while not self.ask(script):
            assert time.time() < deadline, f"never true: {script}"
            time.sleep(0.02)

    def open(self, width, height, is_mobile=True, oak=None):
        """A newcomer's visit, unless it's given a saved oak. Asking for less motion makes it start paused."""
        if self.context:
            self.call("Target.disposeBrowserContext", browserContextId=self.context)
        self.context = self.call("Target.createBrowserContext")["browserContextId"]
        tab = self.call("Target.createTarget", url="about:blank", browserContextId=self.context)
        self.session = self.call("Target.attachToTarget", flatten=True, **tab)["sessionId"]
        self.call("Emulation.setDeviceMetricsOverride", width=width, height=height, deviceScaleFactor=1, mobile=is_mobile)
        self.call("Emulation.setTouchEmulationEnabled", enabled=is_mobile, maxTouchPoints=5)
        self.call("Emulation.setEmulatedMedia", features=[{"name": "prefers-reduced-motion", "value": "reduce"}])
        if oak:
            self.call("Page.enable")
            self.call("Page.addScriptToEvaluateOnNewDocument", source=f"localStorage.oak = {json.dumps(json.dumps(oak))}")
        self.call("Page.navigate", url=self.address)
        self.wait_until("!!document.querySelector('.trunk')")
        self.rest()

    def open_bare(self, width, height, **device):
        self.open(width, height, **device)
        for name in ["Another oak", "A bare oak"]:
            self.choose(name)
        self.ask("scrollTo(0, 0)")
        self.rest()

    def saved_oak(self):
        return json.loads(self.ask("localStorage.oak"))

    def choose(self, name):
        """Clicks a button or a switch, without a finger."""
        control = f"[...document.querySelectorAll('button, label')].find(it => (it.ariaLabel ?? it.textContent) == '{name}')"
        self.wait_until(f"!!{control}")
        self.ask(f"{control}.click()")

    def view(self):
        return self.ask("(v => ({left: v.pageLeft, top: v.pageTop, scale: v.scale}))(visualViewport)")

    def holes(self):
        """Those that the bird has yet to reach count too."""
        return self.ask("document.querySelectorAll('.holes .hole, .cross').length")

    def marks(self):
        return self.ask("document.querySelectorAll('.scene .mark').length")

    def on_trunk(self, x, y):
        """Where a point of the trunk's drawing is on the screen."""
        return self.ask(f"""((box, view) => [
          (box.x + box.width * {x} / 720 - view.offsetLeft) * view.scale,
          (box.y + box.height * {y} / 960 - view.offsetTop) * view.scale,
        ])(document.querySelector('.trunk').getBoundingClientRect(), visualViewport)""")

    def rest(self):
        """Waits until the view has been still for half a second, and for ten frames."""
        self.ask("""(async () => {
          const place = () => [visualViewport.pageLeft, visualViewport.pageTop, visualViewport.scale].join()
          for (let last, since, frames = 0; frames < 10 || performance.now() - since < 500; frames++) {
            if (place() != last) [last, since, frames] = [place(), performance.now(), 0]
            await new Promise(requestAnimationFrame)
          }
        })()""")
        self.scale = self.view()["scale"]

    def touch(self, kind, *points, at=None):
        """Gives every finger that's down, in the order that they landed."""
        fingers = [{"id": i, "x": x / self.scale, "y": y / self.scale} for i, (x, y) in enumerate(points)]
        self.call("Input.dispatchTouchEvent", type="touch" + kind, touchPoints=fingers, timestamp=at or time.time())

    def tap(self, point):
        self.touch("Start", point)
        self.touch("End")

    def slide(self, *ways, seconds=0.3):
        """Moves each finger from one point to another, at this speed even if the machine is slow."""
        began = time.time()
        for step in range(1, 9):
            at = began + seconds * step / 8
            time.sleep(max(0, at - time.time()))
            points = [(x + (to_x - x) * step / 8, y + (to_y - y) * step / 8) for (x, y), (to_x, to_y) in ways]
            self.touch("Move", *points, at=at)
        return at

    def swipe(self, start, end, seconds=0.3):
        """The page glides on afterward."""
        self.touch("Start", start)
        self.touch("End", at=self.slide((start, end), seconds=seconds))

    def pinch(self, first, second, first_is_down=False):
        if not first_is_down:
            self.touch("Start", first[0])
            time.sleep(0.03)
        self.touch("Start", first[0], second[0])
        self.slide(first, second)
        self.touch("End")
        self.rest()

    def mouse(self, kind, point, **details):
        x, y = point[0] / self.scale, point[1] / self.scale
        self.call("Input.dispatchMouseEvent", type="mouse" + kind, x=x, y=y, **details)

    def zoom(self, factor, middle=(195, 400)):
        """Pinches as a trackpad would, which gives just this factor."""
        x, y = middle[0] / self.scale, middle[1] / self.scale
        self.call("Input.synthesizePinchGesture", x=x, y=y, scaleFactor=factor, gestureSourceType="mouse")
        self.rest()


@contextlib.contextmanager
def open_tab():
    names = [os.environ.get("CHROME"), os.environ.get("CHROME_PATH"), "chromium", "chromium-browser", "google-chrome"]
    program = next(filter(None, map(shutil.which, filter(None, names))), None)
    assert program, "this needs Chromium, on PATH or at CHROME_PATH"
    handler = functools.partial(QuietHandler, directory=os.environ["SITE"])
    with http.server.ThreadingHTTPServer(("127.0.0.1", 0), handler) as server, tempfile.TemporaryDirectory(ignore_cleanup_errors=True) as profile:
        threading.Thread(target=server.serve_forever, daemon=True).start()
        flags = ["--headless", "--remote-debugging-pipe", "--mute-audio", "--disable-background-networking", f"--user-data-dir={profile}"]
        if os.environ.get("STET_NO_BROWSER_SANDBOX") or os.geteuid() == 0:
            flags.append("--no-sandbox")

        # Chromium's pipe is descriptors 3 and 4. It stops by itself when they close.
        command = ["sh", "-c", 'exec "$@" 3<&0 4>&1 </dev/null >/dev/null 2>&1', "sh", program, *flags]
        with subprocess.Popen(command, stdin=subprocess.PIPE, stdout=subprocess.PIPE, bufsize=0) as chromium:
            yield Tab(chromium, f"http://127.0.0.1:{server.server_port}")
