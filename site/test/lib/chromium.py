"""Drives the built page in Chromium, in real time.

A page test has a clock of its own and can't restart the graphics, so it can't show what a busy page
or a wiped canvas does. The scripts beside this folder do that.
"""
import contextlib
import functools
import http.server
import json
import os
import select
import shutil
import subprocess
import tempfile
import threading
import time

# In seconds. It's this long because the scripts may share the machine with other tests.
PATIENCE = 120


class QuietHandler(http.server.SimpleHTTPRequestHandler):
    def log_message(self, *_):
        pass


@contextlib.contextmanager
def open_browser(*flags):
    """Serves the built site on the loopback address, and starts Chromium with an empty profile."""
    handler = functools.partial(QuietHandler, directory=os.environ["SITE"])
    server = http.server.ThreadingHTTPServer(("127.0.0.1", 0), handler)
    threading.Thread(target=server.serve_forever, daemon=True).start()
    with tempfile.TemporaryDirectory(ignore_cleanup_errors=True) as profile:
        browser = Browser(f"http://127.0.0.1:{server.server_port}", profile, flags)
        try:
            yield browser
        finally:
            browser.close()
            server.shutdown()


class Browser:
    def __init__(self, site, profile, flags):
        self.site, self.last_id, self.unread = site, 0, b""
        program = os.environ.get("CHROME_PATH") or shutil.which("chromium") or "google-chrome"

        # Chromium takes commands on descriptor 3, and answers on 4. It only opens our own page, so
        # it does without its sandbox, which root can't have.
        self.process = subprocess.Popen(
            ["sh", "-c", 'exec "$@" 3<&0 4>&1 </dev/null >/dev/null', "sh", program, "--headless",
             "--no-sandbox", "--remote-debugging-pipe", f"--user-data-dir={profile}", *flags],
            stdin=subprocess.PIPE, stdout=subprocess.PIPE, stderr=subprocess.DEVNULL, bufsize=0,
        )

    def close(self):
        # It quits when it loses its pipe.
        self.process.stdin.close()
        try:
            self.process.wait(20)
        except subprocess.TimeoutExpired:
            self.process.kill()

    def send(self, method, session=None, **params):
        """Sends a command of the DevTools protocol, without waiting for it."""
        self.last_id += 1
        command = {"id": self.last_id, "method": method, "params": params}
        if session:
            command["sessionId"] = session
        self.process.stdin.write(json.dumps(command).encode() + b"\0")

    def call(self, method, session=None, **params):
        self.send(method, session, **params)
        while True:
            while b"\0" not in self.unread:
                is_ready = select.select([self.process.stdout], [], [], PATIENCE)[0]
                more = is_ready and self.process.stdout.read(1 << 16)
                assert more, f"Chromium didn't answer {method}"
                self.unread += more
            text, self.unread = self.unread.split(b"\0", 1)
            message = json.loads(text)
            if message.get("id") == self.last_id:
                assert "error" not in message, message
                return message["result"]


class Tab:
    """A window of its own, which shares its storage with the browser's others."""

    def __init__(self, browser, width, height, sharpness=1, is_phone=False):
        self.browser = browser
        target = browser.call("Target.createTarget", url="about:blank", newWindow=True)
        self.session = browser.call("Target.attachToTarget", flatten=True, **target)["sessionId"]
        self.call("Emulation.setTouchEmulationEnabled", enabled=is_phone)
        self.call("Emulation.setDeviceMetricsOverride", width=width, height=height,
                  deviceScaleFactor=sharpness, mobile=is_phone)

    def send(self, method, **params):
        self.browser.send(method, self.session, **params)

    def call(self, method, **params):
        return self.browser.call(method, self.session, **params)

    def run(self, script):
        answer = self.call("Runtime.evaluate", expression=script, returnByValue=True,
                           awaitPromise=True)
        assert "exceptionDetails" not in answer, answer["exceptionDetails"]
        return answer["result"].get("value")

    def wait_for(self, script):
        deadline = time.monotonic() + PATIENCE
        while not self.run(f"Boolean({script})"):
            assert time.monotonic() < deadline, f"it never became true that {script}"
            time.sleep(0.05)

    def settle(self):
        """Waits until the page has done what it was given, and has drawn the result."""
        self.run("""(async () => {
          for (let i = 0; i < 4; i++) await new Promise(requestAnimationFrame)
          await Promise.allSettled(document.getAnimations().map(it => it.finished))
        })()""")

    def keep_busy(self, seconds):
        script = f"for (const end = Date.now() + {seconds * 1000}; Date.now() < end;);"
        self.send("Runtime.evaluate", expression=script)

    def visit(self, path):
        self.run("window.isOld = true")
        self.call("Page.navigate", url=self.browser.site + path)
        self.wait_for("!window.isOld && document.readyState == 'complete'")

    def open_course(self, seed, stored=None):
        """With `stored`, the browser's storage first gets just those keys."""
        if stored is not None:
            self.visit("/icon.svg")
            self.run(f"localStorage.clear(); Object.assign(localStorage, {json.dumps(stored)}); 0")
        self.visit(f"/?course={seed}")
        self.wait_for("document.querySelector('.score')")
        self.settle()

    def texts(self, selector):
        return self.run(
            f"[...document.querySelectorAll({json.dumps(selector)})].map(it => it.textContent)")

    def strokes(self):
        return int(self.texts(".score dd")[2])

    def button(self, label):
        """A script for the button that has this label or id, in the frontmost dialog if any."""
        return ("[...(document.querySelector('dialog.confirm') ?? document.querySelector('dialog')"
                " ?? document).querySelectorAll('button')].find(it =>"
                f" [it.textContent.trim(), it.ariaLabel, it.id].includes({json.dumps(label)}))")

    def box_of(self, label):
        return self.run(f"{self.button(label)}.getBoundingClientRect().toJSON()")

    def middle_of(self, label):
        self.run(f"{self.button(label)}.scrollIntoView({{ block: 'nearest' }})")
        box = self.box_of(label)
        return box["x"] + box["width"] / 2, box["y"] + box["height"] / 2

    def press_key(self, key, code):
        text = {"Enter": "\r", "Escape": ""}.get(key, key)
        for kind in ["keyDown", "keyUp"]:
            self.call("Input.dispatchKeyEvent", type=kind, key=key, text=text,
                      windowsVirtualKeyCode=code)
        self.settle()

    def choose(self, label):
        """Presses a button by the keyboard."""
        self.run(f"{self.button(label)}.focus()")
        self.press_key("Enter", 13)

    def point(self, pointer, place, made_at, waits=True):
        """Makes a touch or a click of 0.04 s. The page may get it long after it was made.

        `made_at` is on the monotonic clock. Chromium wants the wall clock, which can jump between
        two presses, so each is converted as it's sent.
        """
        timestamp = made_at + time.time() - time.monotonic()
        x, y = place
        if pointer == "finger":
            method, down = "Input.dispatchTouchEvent", {"type": "touchStart"}
            down["touchPoints"] = [{"x": x, "y": y}]
            up = {"type": "touchEnd", "touchPoints": []}
        else:
            method, down = "Input.dispatchMouseEvent", {"type": "mousePressed"}
            down.update(x=x, y=y, button="left", clickCount=1)
            up = {**down, "type": "mouseReleased"}

        # Waiting for a busy page in between would make it a long press.
        self.send(method, timestamp=timestamp, **down)
        (self.call if waits else self.send)(method, timestamp=timestamp + 0.04, **up)
