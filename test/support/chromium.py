"""Drives the built site in Chromium, for what a page test can't do: read the colors that are drawn,
cut the audio thread off from the network, and listen to what comes out."""
import contextlib
import fcntl
import http.server
import json
import os
import shutil
import subprocess
import tempfile
import threading
import time

CONTROLS = "button, a[href], [role=option], [role=menuitem]"
KEY_CODES = {"ArrowDown": 40}


class Host(http.server.ThreadingHTTPServer):
    """Serves the site. A request waits for `may_answer`, and is then hung up on if `is_down`."""

    def __init__(self):
        super().__init__(("127.0.0.1", 0), Request)
        self.is_down, self.may_answer = False, threading.Event()
        self.may_answer.set()
        threading.Thread(target=self.serve_forever, daemon=True).start()


class Request(http.server.SimpleHTTPRequestHandler):
    def __init__(self, *arguments):
        super().__init__(*arguments, directory=os.environ["SITE"])

    def do_GET(self):
        self.server.may_answer.wait()
        if not self.server.is_down:
            # The browser may have stopped waiting.
            with contextlib.suppress(ConnectionError):
                super().do_GET()

    def log_message(self, *_):
        pass


class Tab:
    """A target is a control's whole label, or else a CSS selector."""

    def __init__(self, host, commands, replies):
        self.host, self.commands, self.replies = host, commands, replies
        self.unread, self.last_id, self.session = b"", 0, {}
        target = self.send("Target.createTarget", url="about:blank")
        self.session = self.send("Target.attachToTarget", flatten=True, **target)
        self.send("Page.enable")
        self.send("Emulation.setFocusEmulationEnabled", enabled=True)
        self.send("Emulation.setDeviceMetricsOverride",
                  width=1366, height=768, deviceScaleFactor=1, mobile=False)

    def send(self, method, **params):
        self.last_id += 1
        command = {"id": self.last_id, "method": method, "params": params, **self.session}
        self.commands.write(json.dumps(command).encode() + b"\0")
        self.commands.flush()
        while True:
            while b"\0" not in self.unread:
                more = self.replies.read1()
                assert more, "Chromium has gone"
                self.unread += more
            text, self.unread = self.unread.split(b"\0", 1)
            reply = json.loads(text)
            if reply.get("id") == self.last_id:
                assert "error" not in reply, f"{method}: {reply['error']}"
                return reply["result"]

    def run(self, script):
        reply = self.send("Runtime.evaluate", expression=script, returnByValue=True, awaitPromise=True)
        assert "exceptionDetails" not in reply, reply["result"].get("description")
        return reply["result"].get("value")

    def wait_for(self, condition):
        deadline = time.monotonic() + 60
        while not self.run(f"!!({condition})"):
            assert time.monotonic() < deadline, f"this never came true: {condition}"
            time.sleep(0.02)

    def before_each_page(self, script):
        self.send("Page.addScriptToEvaluateOnNewDocument", source=script)

    def set_scheme(self, scheme):
        self.send("Emulation.setEmulatedMedia", features=[{"name": "prefers-color-scheme", "value": scheme}])

    def visit(self, address, name="127.0.0.1"):
        self.send("Page.navigate", url=f"http://{name}:{self.host.server_port}{address}")
        self.wait_for("document.querySelector('#heading')")

    def element(self, target):
        """The script that finds a target, once it's there."""
        found = f"""([...document.querySelectorAll({json.dumps(CONTROLS)})]
            .find(it => (it.ariaLabel ?? it.textContent.trim()) == {json.dumps(target)})
            ?? document.querySelector(CSS.supports({json.dumps(f"selector({target})")}) ? {json.dumps(target)} : null))"""
        self.wait_for(found)
        return found

    def hover(self, target):
        x, y = self.run(f"""(it => {{
            it.scrollIntoView({{block: "nearest", behavior: "instant"}})
            const box = it.getBoundingClientRect()
            return [box.x + box.width / 2, box.y + box.height / 2]
        }})({self.element(target)})""")
        self.send("Input.dispatchMouseEvent", type="mouseMoved", x=x, y=y)
        return x, y

    def click(self, target):
        x, y = self.hover(target)
        for step in "mousePressed", "mouseReleased":
            self.send("Input.dispatchMouseEvent", type=step, x=x, y=y, button="left", clickCount=1)
        self.next_frame()

    def press(self, key):
        for step in "rawKeyDown", "keyUp":
            self.send("Input.dispatchKeyEvent", type=step, key=key, windowsVirtualKeyCode=KEY_CODES[key])
        self.next_frame()

    def next_frame(self):
        self.run("new Promise(drawn => requestAnimationFrame(() => setTimeout(drawn)))")


@contextlib.contextmanager
def fresh_browser(*flags):
    program = os.environ.get("CHROME") or os.environ.get("CHROME_PATH") or shutil.which("chromium")
    assert program, "Chromium isn't on PATH, or named by CHROME or CHROME_PATH"
    (its_input, commands), (replies, its_output) = os.pipe(), os.pipe()

    # Chromium takes commands on descriptor 3, and answers on 4.
    def place_pipes():
        for place, end in enumerate([fcntl.fcntl(end, fcntl.F_DUPFD, 5) for end in (its_input, its_output)], 3):
            os.dup2(end, place)

    with tempfile.TemporaryDirectory(ignore_cleanup_errors=True) as profile:
        browser = subprocess.Popen(
            [program, "--headless", "--remote-debugging-pipe", f"--user-data-dir={profile}",
             "--disable-background-networking", *["--no-sandbox"] * (os.getuid() == 0), *flags],
            preexec_fn=place_pipes, close_fds=False, stdout=subprocess.DEVNULL, stderr=subprocess.DEVNULL,
        )
        os.close(its_input)
        os.close(its_output)
        host = Host()
        try:
            with open(commands, "wb") as sent, open(replies, "rb") as received:
                yield Tab(host, sent, received)
        finally:
            browser.terminate()
            browser.wait()
            host.shutdown()
            host.server_close()
