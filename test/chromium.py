"""Drives the built site in Chromium, for what a page test can't do: a zoom that lasts, and a reset
of the graphics."""
import contextlib
import functools
import http.server
import json
import os
import shutil
import signal
import subprocess
import sys
import tempfile
import threading
import time


class Page:
    def __init__(self, commands, replies):
        self.commands, self.replies = commands, replies
        self.sent, self.unread = 0, b""
        target = self.send_to(None, "Target.createTarget", url="about:blank")["targetId"]
        self.session = self.send_to(
            None, "Target.attachToTarget", targetId=target, flatten=True
        )["sessionId"]

    def send_to(self, session, method, **params):
        self.sent += 1
        command = {"id": self.sent, "method": method, "params": params}
        if session:
            command["sessionId"] = session
        os.write(self.commands, json.dumps(command).encode() + b"\0")
        while True:
            while b"\0" not in self.unread:
                more = os.read(self.replies, 1 << 16)
                assert more, "Chromium has gone"
                self.unread += more
            text, self.unread = self.unread.split(b"\0", 1)
            reply = json.loads(text)
            if reply.get("id") == self.sent:
                assert "error" not in reply, (method, reply["error"])
                return reply["result"]

    def send(self, method, **params):
        return self.send_to(self.session, method, **params)

    def ask(self, script):
        answer = self.send(
            "Runtime.evaluate", expression=script, returnByValue=True, awaitPromise=True
        )
        assert "exceptionDetails" not in answer, answer
        return answer["result"].get("value")

    def wait_for(self, script):
        deadline = time.monotonic() + 60
        while not self.ask(f"!!({script})"):
            assert time.monotonic() < deadline, f"it never came true that {script}"
            time.sleep(0.05)

    def pass_frames(self, count=3):
        for _ in range(count):
            self.ask("new Promise(requestAnimationFrame)")

    def load(self, method, **params):
        self.ask("window.isOld = true")
        self.send(method, **params)
        self.wait_for("!window.isOld && document.querySelector('canvas')")
        self.pass_frames()

    def reload(self):
        self.load("Page.reload")

    def first_visit(self, width, height, touch=False, mobile=False):
        self.send("Page.navigate", url="about:blank")
        self.send("Storage.clearDataForOrigin", origin=self.address, storageTypes="local_storage")
        self.send(
            "Emulation.setDeviceMetricsOverride",
            width=width, height=height, deviceScaleFactor=1, mobile=mobile,
        )
        self.send("Emulation.setTouchEmulationEnabled", enabled=touch, maxTouchPoints=5)
        self.load("Page.navigate", url=self.address)

    def saved(self):
        return self.ask("localStorage.getItem('monster')")


class QuietHandler(http.server.SimpleHTTPRequestHandler):
    def log_message(self, *_):
        pass


@contextlib.contextmanager
def open_page(*flags):
    chromium = os.environ.get("CHROME") or os.environ.get("CHROME_PATH") or shutil.which("chromium")
    assert chromium, "this needs Chromium"
    signal.signal(signal.SIGALRM, lambda *_: sys.exit("this took over ten minutes"))
    signal.alarm(600)
    handler = functools.partial(QuietHandler, directory=os.environ["SITE"])
    server = http.server.ThreadingHTTPServer(("127.0.0.1", 0), handler)
    threading.Thread(target=server.serve_forever, daemon=True).start()
    with tempfile.TemporaryDirectory(ignore_cleanup_errors=True) as profile:
        # Chromium takes DevTools commands on descriptor 3, and answers on 4.
        browser = subprocess.Popen(
            ["sh", "-c", 'exec "$@" 3<&0 4>&1 </dev/null >/dev/null 2>&1', "sh", chromium]
            + ["--headless", "--no-sandbox", "--remote-debugging-pipe", f"--user-data-dir={profile}"]
            + ["--disable-background-networking", *flags],
            stdin=subprocess.PIPE, stdout=subprocess.PIPE, start_new_session=True,
        )
        try:
            page = Page(browser.stdin.fileno(), browser.stdout.fileno())
            page.address = f"http://127.0.0.1:{server.server_port}"
            yield page
        finally:
            os.killpg(browser.pid, signal.SIGKILL)
            browser.wait()
