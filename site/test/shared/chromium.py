"""Serves the built site, and drives it in Chromium."""
import base64
import functools
import http.server
import itertools
import json
import os
import shutil
import signal
import subprocess
import sys
import tempfile
import threading
import time


class Chromium:
    """One tab, driven by the DevTools protocol."""

    def __init__(self, profile):
        names = [os.environ.get("CHROME"), os.environ.get("CHROME_PATH")]
        names += ["chromium", "chromium-browser", "google-chrome", "chrome-headless-shell"]
        program = next((name for name in names if name and shutil.which(name)), None)
        if program is None:
            sys.exit("Chromium wasn't found.")

        flags = ["--headless", "--remote-debugging-pipe", "--disable-background-networking"]
        flags.append("--log-level=3")
        if os.geteuid() == 0:
            flags.append("--no-sandbox")  # Root can't have one, and only our own site is loaded.

        # Chromium reads commands from descriptor 3, and answers on 4.
        self.process = subprocess.Popen(
            ["sh", "-c", 'exec "$@" 3<&0 4>&1 </dev/null >&2', "sh", program, *flags]
            + [f"--user-data-dir={profile}", "about:blank"],
            stdin=subprocess.PIPE,
            stdout=subprocess.PIPE,
        )
        self.ids = itertools.count(1)
        self.session = {}

    def call(self, method, **params):
        command = {"id": next(self.ids), "method": method, "params": params, **self.session}
        self.process.stdin.write(json.dumps(command).encode() + b"\0")
        self.process.stdin.flush()
        while (reply := self.read()).get("id") != command["id"]:
            pass
        assert "error" not in reply, reply
        return reply["result"]

    def read(self):
        message = bytearray()
        while (byte := self.process.stdout.read(1)) != b"\0":
            assert byte, "Chromium stopped."
            message += byte
        return json.loads(message)

    def visit(self, url):
        tab = self.call("Target.createTarget", url="about:blank")
        self.session = self.call("Target.attachToTarget", flatten=True, **tab)
        self.call("Page.navigate", url=url)

    def run(self, script, is_promise=False):
        outcome = self.call(
            "Runtime.evaluate", expression=script, awaitPromise=is_promise, returnByValue=True
        )
        assert "exceptionDetails" not in outcome, outcome
        return outcome["result"].get("value")

    def result_of(self, promise):
        return self.run(promise, is_promise=True)

    def next_frame(self):
        self.result_of("new Promise(requestAnimationFrame)")

    def wait_until(self, condition):
        deadline = time.monotonic() + 90
        while not self.run(condition):
            assert time.monotonic() < deadline, (condition, self.run("document.body.innerText"))
            time.sleep(0.05)

    def reload(self):
        self.run("window.isOld = true")
        self.call("Page.reload")
        self.wait_until("!window.isOld && !!document.querySelector('.printout')")

    def find(self, selector):
        """Waits for an element, and returns an expression for it."""
        element = f"document.querySelector({json.dumps(selector)})"
        while not self.run(f"{element} !== null"):
            time.sleep(0.05)
        return element

    def click(self, selector):
        self.run(f"{self.find(selector)}.click()")

    def press(self, label):
        """Waits for the button, menu item or tab that has this label, and clicks it."""
        buttons = "[...document.querySelectorAll('button, [role=menuitem], [role=tab]')]"
        is_it = f"it => (it.ariaLabel ?? it.textContent.trim()) == {json.dumps(label)}"
        self.wait_until(f"{buttons}.some({is_it})")
        self.run(f"{buttons}.find({is_it}).click()")
        self.next_frame()

    def choose(self, value):
        option = self.find(f"option[value={value}]")
        self.run(f"{option}.selected = true")
        for event in ["input", "change"]:
            self.run(f"{option}.parentNode.dispatchEvent(new Event('{event}', {{bubbles: true}}))")

    def pdf(self):
        return base64.b64decode(self.call("Page.printToPDF", preferCSSPageSize=True)["data"])

    def close(self):
        self.process.terminate()
        self.process.wait()


class QuietHandler(http.server.SimpleHTTPRequestHandler):
    def log_message(self, *_):
        pass


def check_in_chromium(check):
    signal.signal(signal.SIGALRM, lambda *_: sys.exit("It took more than five minutes."))
    signal.alarm(300)

    handler = functools.partial(QuietHandler, directory=os.environ["SITE"])
    server = http.server.ThreadingHTTPServer(("127.0.0.1", 0), handler)
    threading.Thread(target=server.serve_forever, daemon=True).start()
    with tempfile.TemporaryDirectory(ignore_cleanup_errors=True) as profile:
        browser = Chromium(profile)
        try:
            browser.visit(f"http://127.0.0.1:{server.server_port}/")
            check(browser)
        finally:
            browser.close()
