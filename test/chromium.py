"""Drives the built site in Chromium, for the scripts that do what a page test can't."""
import contextlib
import functools
import http.server
import json
import os
import shutil
import signal
import subprocess
import sys
import tempfile
import threading
import time

# Each move of a finger waits for a frame, and those are slow to paint without a GPU.
NO_PAINT = """for (const name of ['fill', 'stroke', 'drawImage']) {
  CanvasRenderingContext2D.prototype[name] = () => {}
}"""


class Page:
    def __init__(self, commands, replies, address, before_each_load):
        self.commands, self.replies = commands, replies
        self.address, self.before_each_load = address, before_each_load
        self.sent, self.unread = 0, b""
        self.target = self.session = None

    def send_to(self, session, method, **params):
        self.sent += 1
        command = {"id": self.sent, "method": method, "params": params}
        if session:
            command["sessionId"] = session
        os.write(self.commands, json.dumps(command).encode() + b"\0")
        while True:
            while b"\0" not in self.unread:
                more = os.read(self.replies, 1 << 16)
                assert more, "Chromium has gone"
                self.unread += more
            text, self.unread = self.unread.split(b"\0", 1)
            reply = json.loads(text)
            if reply.get("id") == self.sent:
                assert "error" not in reply, (method, reply["error"])
                return reply["result"]

    def send(self, method, **params):
        return self.send_to(self.session, method, **params)

    def ask(self, script):
        answer = self.send(
            "Runtime.evaluate", expression=script, returnByValue=True, awaitPromise=True
        )
        assert "exceptionDetails" not in answer, answer
        return answer["result"].get("value")

    def wait_for(self, script):
        deadline = time.monotonic() + 60
        while not self.ask(f"!!({script})"):
            assert time.monotonic() < deadline, f"it never came true that {script}"
            time.sleep(0.05)

    def pass_frames(self, count=3):
        for _ in range(count):
            self.ask("new Promise(requestAnimationFrame)")

    def load(self, method, **params):
        self.ask("window.isOld = true")
        self.send(method, **params)
        self.wait_for("!window.isOld && document.querySelector('canvas')")
        self.pass_frames()

    def reload(self):
        self.load("Page.reload")

    def first_visit(self, width, height, touch=False, mobile=False):
        # A tab that has been to another page stops getting emulated fingers, so this opens a new one.
        if self.target:
            self.send_to(None, "Target.closeTarget", targetId=self.target)
        self.target = self.send_to(None, "Target.createTarget", url="about:blank")["targetId"]
        self.session = self.send_to(
            None, "Target.attachToTarget", targetId=self.target, flatten=True
        )["sessionId"]
        self.send("Storage.clearDataForOrigin", origin=self.address, storageTypes="local_storage")
        self.send(
            "Emulation.setDeviceMetricsOverride",
            width=width, height=height, deviceScaleFactor=1, mobile=mobile,
        )
        self.send("Emulation.setTouchEmulationEnabled", enabled=touch, maxTouchPoints=5)
        self.send("Page.enable")
        self.send("Page.addScriptToEvaluateOnNewDocument", source=self.before_each_load)
        self.load("Page.navigate", url=self.address)

    def mouse(self, kind, at, **details):
        self.send("Input.dispatchMouseEvent", type=kind, x=at[0], y=at[1], **details)

    def drag(self, start, end, button="left"):
        for kind, at in [("mousePressed", start), ("mouseMoved", end), ("mouseReleased", end)]:
            self.mouse(kind, at, button=button, clickCount=1)
        self.pass_frames()

    def click(self, name):
        at = self.middle_of(name)
        self.drag(at, at)

    def press(self, key):
        for kind in ["keyDown", "keyUp"]:
            self.send("Input.dispatchKeyEvent", type=kind, key=key)

    def touch(self, kind, points):
        """The points are on the screen. Chromium wants them in the pixels of the enlarged page."""
        zoom = self.scale()
        fingers = [{"x": x / zoom, "y": y / zoom, "id": id} for id, (x, y) in enumerate(points)]
        self.send("Input.dispatchTouchEvent", type=kind, touchPoints=fingers)

    def pinch(self, x, y, start, end, head_start=0):
        """Moves two fingers, on either side of a point of the screen, from one gap to another. The
        first may come down early, and slide this far before the second does."""
        if head_start:
            self.touch("touchStart", [(x - start / 2, y - head_start)])
            self.touch("touchMove", [(x - start / 2, y)])
        for step in range(9):
            reach = (start + (end - start) * step / 8) / 2
            self.touch("touchMove" if step else "touchStart", [(x - reach, y), (x + reach, y)])
            self.let_scale_settle()
        self.touch("touchEnd", [])
        self.pass_frames()

    def let_scale_settle(self):
        """Chromium zooms a frame or two after the fingers move. If it did so while `touch` was
        working out where they go next, they would land in the wrong place."""
        still_frames = 0
        while still_frames < 3:
            before = self.scale()
            self.pass_frames(1)
            still_frames = still_frames + 1 if self.scale() == before else 0

    def middle_of(self, name):
        """Scrolls to a button if the page is enlarged, and returns where to touch it."""
        return self.ask(f"""{{
          const button = [...document.querySelectorAll('button')]
            .find(it => (it.ariaLabel ?? it.textContent) == '{name}')
          button.scrollIntoView({{ block: 'nearest', inline: 'nearest' }})
          const box = button.getBoundingClientRect(), view = visualViewport;
          [box.x + box.width / 2 - view.offsetLeft, box.y + box.height / 2 - view.offsetTop]
            .map(length => length * view.scale)
        }}""")

    def tap(self, name):
        self.touch("touchStart", [self.middle_of(name)])
        self.touch("touchEnd", [])
        self.pass_frames()

    def scale(self):
        return self.ask("visualViewport.scale")

    def saved(self):
        return self.ask("localStorage.getItem('monster')")

    def spring(self):
        return self.ask("parseInt(document.querySelector('.spring .number')?.textContent ?? 100)")

    def is_oops_dimmed(self):
        dimmed = self.ask("document.querySelector('[aria-label=Oops]').ariaDisabled")
        return {"true": True, "false": False}[dimmed]


class QuietHandler(http.server.SimpleHTTPRequestHandler):
    def log_message(self, *_):
        pass


@contextlib.contextmanager
def open_page(*flags, before_each_load=""):
    chromium = os.environ.get("CHROME") or os.environ.get("CHROME_PATH") or shutil.which("chromium")
    assert chromium, "this needs Chromium"
    signal.signal(signal.SIGALRM, lambda *_: sys.exit("this took over ten minutes"))
    signal.alarm(600)
    handler = functools.partial(QuietHandler, directory=os.environ["SITE"])
    server = http.server.ThreadingHTTPServer(("127.0.0.1", 0), handler)
    threading.Thread(target=server.serve_forever, daemon=True).start()
    with tempfile.TemporaryDirectory(ignore_cleanup_errors=True) as profile:
        # Chromium takes DevTools commands on descriptor 3, and answers on 4.
        browser = subprocess.Popen(
            ["sh", "-c", 'exec "$@" 3<&0 4>&1 </dev/null >/dev/null 2>&1', "sh", chromium]
            + ["--headless", "--no-sandbox", "--remote-debugging-pipe", f"--user-data-dir={profile}"]
            + ["--disable-background-networking", *flags],
            stdin=subprocess.PIPE, stdout=subprocess.PIPE, start_new_session=True,
        )
        try:
            address = f"http://127.0.0.1:{server.server_port}"
            yield Page(browser.stdin.fileno(), browser.stdout.fileno(), address, before_each_load)
        finally:
            os.killpg(browser.pid, signal.SIGKILL)
            browser.wait()
