"""Drives the built site in Chromium, for what a page test can't do to a browser."""
import contextlib
import functools
import http.server
import json
import os
import shutil
import socket
import subprocess
import tempfile
import threading
import time


class Tab:
    def __init__(self, pipe):
        self.pipe, self.unread, self.last_id = pipe, b"", 0
        target = self.ask_browser("Target.createTarget", url="about:blank")
        self.session = self.ask_browser("Target.attachToTarget", flatten=True, **target)

    def ask_browser(self, method, **params):
        return self.send({"method": method, "params": params})

    def ask(self, method, **params):
        return self.send({"method": method, "params": params, **self.session})

    def send(self, request):
        self.last_id += 1
        self.pipe.sendall(json.dumps({"id": self.last_id, **request}).encode() + b"\0")
        while True:
            while b"\0" not in self.unread:
                more = self.pipe.recv(1 << 20)
                assert more, "Chromium has ended"
                self.unread += more
            text, self.unread = self.unread.split(b"\0", 1)
            reply = json.loads(text)
            if reply.get("id") == self.last_id:
                assert "error" not in reply, reply
                return reply["result"]

    def run(self, code):
        reply = self.ask("Runtime.evaluate", expression=code, returnByValue=True, awaitPromise=True)
        assert "exceptionDetails" not in reply, reply
        return reply["result"].get("value")

    def each(self, selector, code):
        """The value of `code` for each element that matches, which it calls `it`."""
        return self.run(f"[...document.querySelectorAll({selector!r})].map(it => {code})")

    def texts(self, selector):
        return self.each(selector, "it.textContent")

    def press(self, *keys):
        for key in keys:
            code = {"Enter": 13, "Escape": 27}.get(key, 0)
            for kind in "keyDown", "keyUp":
                self.ask("Input.dispatchKeyEvent", type=kind, key=key, windowsVirtualKeyCode=code)

    def click(self, selector):
        assert len(self.each(selector, "it.click()")) == 1, selector

    def reload(self):
        self.run("document.body.className = 'old'")
        self.ask("Page.reload")
        self.wait_for("body:not(.old) .stage")

    def wait_for(self, selector):
        assert within(120, lambda: self.texts(selector)), f"nothing matches {selector}"

    def settle(self):
        """Waits until every picture has been traced, and has stopped gliding."""
        self.wait_for(".stage")
        time.sleep(0.5)
        self.wait_for(".stage[aria-busy=false]")
        assert within(120, self.is_still)

    def is_still(self):
        before = self.pictures()
        time.sleep(0.5)

        # On a busy machine, that may not have been long enough for a frame.
        for _ in range(3):
            self.run("new Promise(requestAnimationFrame)")
        return self.pictures() == before

    def row_on_screen(self, selector, down):
        """The colors that she sees along an element, at this share of the way down it."""
        [(x, y, width, height)] = self.each(selector, """{
          it.scrollIntoView({block: "center"})
          const box = it.getBoundingClientRect()
          return [box.x, box.y, box.width, box.height]
        }""")
        png = self.ask("Page.captureScreenshot")["data"]
        row = self.run(f"""(async () => {{
          const bytes = Uint8Array.from(atob({png!r}), c => c.charCodeAt(0))
          const pen = new OffscreenCanvas({round(width)}, 1).getContext("2d")
          const screen = await createImageBitmap(new Blob([bytes]))
          pen.drawImage(screen, {-round(x)}, {-round(y + height * down)})
          return [...pen.getImageData(0, 0, {round(width)}, 1).data]
        }})()""")
        return [tuple(row[i:i + 3]) for i in range(0, len(row), 4)]

    def pictures(self):
        """The red, green, blue and opacity of each canvas, at 12 by 8 spots."""
        return self.each("canvas", """{
          const pen = new OffscreenCanvas(12, 8).getContext("2d", {willReadFrequently: true})
          pen.drawImage(it, 0, 0, 12, 8)
          return [...pen.getImageData(0, 0, 12, 8).data]
        }""")


def within(seconds, condition):
    deadline = time.monotonic() + seconds
    while not condition():
        if time.monotonic() > deadline:
            return False
        time.sleep(0.1)
    return True


class Files(http.server.SimpleHTTPRequestHandler):
    def __init__(self, *args, missing):
        self.missing = missing
        super().__init__(*args, directory=os.environ["SITE"])

    def do_GET(self):
        if self.path.endswith(self.missing):
            self.send_error(404)
        else:
            super().do_GET()

    def log_message(self, *_):
        pass


@contextlib.contextmanager
def open_orchard(width, height, flags=(), missing=()):
    """Files whose names end as one of `missing` does aren't served."""
    files = functools.partial(Files, missing=missing)
    server = http.server.ThreadingHTTPServer(("127.0.0.1", 0), files)
    threading.Thread(target=server.serve_forever, daemon=True).start()
    with tempfile.TemporaryDirectory(ignore_cleanup_errors=True) as profile:
        command = [shutil.which("chromium"), "--headless", "--remote-debugging-pipe", *flags]
        command.append(f"--user-data-dir={profile}")

        # Chromium's own sandbox refuses to run as root.
        if os.getuid() == 0:
            command.append("--no-sandbox")

        # It reads requests from descriptor 3 and answers on 4, and ends when they're closed.
        ours, theirs = socket.socketpair()
        with theirs:
            browser = subprocess.Popen(
                ["sh", "-c", 'exec "$@" 3<&0 4>&0', "sh", *command],
                stdin=theirs, stdout=subprocess.DEVNULL, stderr=subprocess.DEVNULL,
            )

        with browser, ours:
            ours.settimeout(120)
            tab = Tab(ours)
            tab.ask(
                "Emulation.setDeviceMetricsOverride",
                width=width, height=height, deviceScaleFactor=1, mobile=False,
            )
            tab.ask("Page.navigate", url=f"http://127.0.0.1:{server.server_port}/")
            tab.wait_for(".stage")
            yield tab
