#!/usr/bin/env python3
"""Prints the built site to PDF in Chromium, and checks that it comes to two pages of each paper.

A page test sees the print styles, but never splits the page into sheets, so it can't check this.
"""
import base64
import functools
import http.server
import itertools
import json
import os
import re
import shutil
import signal
import subprocess
import sys
import tempfile
import threading
import time
import zlib

MILLIMETERS = {"a4": (297, 210), "letter": (279.4, 215.9), "legal": (355.6, 215.9)}
CREASES = {"Half": 1, "Roll": 2, "Zigzag": 2, "Gate": 3}
MILLIMETERS_PER_POINT = 25.4 / 72


class Chromium:
    """One tab, driven by the DevTools protocol."""

    def __init__(self, profile):
        names = [os.environ.get("CHROME"), os.environ.get("CHROME_PATH")]
        names += ["chromium", "chromium-browser", "google-chrome", "chrome-headless-shell"]
        program = next((name for name in names if name and shutil.which(name)), None)
        if program is None:
            sys.exit("Chromium wasn't found.")

        flags = ["--headless", "--remote-debugging-pipe", "--disable-background-networking"]
        flags.append("--log-level=3")
        if os.geteuid() == 0:
            flags.append("--no-sandbox")  # Root can't have one, and only our own site is loaded.

        # Chromium reads commands from descriptor 3, and answers on 4.
        self.process = subprocess.Popen(
            ["sh", "-c", 'exec "$@" 3<&0 4>&1 </dev/null >&2', "sh", program, *flags]
            + [f"--user-data-dir={profile}", "about:blank"],
            stdin=subprocess.PIPE,
            stdout=subprocess.PIPE,
        )
        self.ids = itertools.count(1)
        self.session = {}

    def call(self, method, **params):
        command = {"id": next(self.ids), "method": method, "params": params, **self.session}
        self.process.stdin.write(json.dumps(command).encode() + b"\0")
        self.process.stdin.flush()
        while (reply := self.read()).get("id") != command["id"]:
            pass
        assert "error" not in reply, reply
        return reply["result"]

    def read(self):
        message = bytearray()
        while (byte := self.process.stdout.read(1)) != b"\0":
            assert byte, "Chromium stopped."
            message += byte
        return json.loads(message)

    def visit(self, url):
        tab = self.call("Target.createTarget", url="about:blank")
        self.session = self.call("Target.attachToTarget", flatten=True, **tab)
        self.call("Page.navigate", url=url)

    def run(self, script):
        outcome = self.call("Runtime.evaluate", expression=script, returnByValue=True)
        assert "exceptionDetails" not in outcome, outcome
        return outcome["result"].get("value")

    def find(self, selector):
        """Waits for an element, and returns an expression for it."""
        element = f"document.querySelector({json.dumps(selector)})"
        while not self.run(f"{element} !== null"):
            time.sleep(0.05)
        return element

    def click(self, selector):
        self.run(f"{self.find(selector)}.click()")

    def choose(self, value):
        option = self.find(f"option[value={value}]")
        self.run(f"{option}.selected = true")
        for event in ["input", "change"]:
            self.run(f"{option}.parentNode.dispatchEvent(new Event('{event}', {{bubbles: true}}))")

    def pdf(self):
        return base64.b64decode(self.call("Page.printToPDF", preferCSSPageSize=True)["data"])

    def close(self):
        self.process.terminate()
        self.process.wait()


def page_sizes(pdf):
    boxes = re.findall(rb"/MediaBox \[0 0 ([\d.]+) ([\d.]+)\]", pdf)
    return [[float(points) * MILLIMETERS_PER_POINT for points in box] for box in boxes]


def fold_marks(pdf):
    """For each page, how far each mark is from its left edge, in millimeters."""
    pages = []
    for number in re.findall(rb"/Contents (\d+) 0 R", pdf):
        stream = re.search(rb"\n%b 0 obj.*?stream\n(.*?)\nendstream" % number, pdf, re.S)[1]
        marks, path, transforms = [], [], [(1, 0)]  # A transform is x's scale and its offset.
        for line in zlib.decompress(stream).decode("latin-1").splitlines():
            *operands, operator = line.split() or [""]
            scale, offset = transforms[-1]
            if operator == "q":
                transforms.append((scale, offset))
            elif operator == "Q":
                transforms.pop()
            elif operator == "cm":
                transforms[-1] = (scale * float(operands[0]), offset + scale * float(operands[4]))
            elif operator == "S" and len(path) == 4 and len(set(path)) == 1:
                # Nothing but a mark is two strokes on the same upright line.
                marks.append((offset + scale * path[0]) * MILLIMETERS_PER_POINT)
            path = path + [float(operands[0])] if operator in ("m", "l") else []
        pages.append(marks)
    return pages


def are_close(found, wanted, tolerance):
    return len(found) == len(wanted) and all(abs(a - b) < tolerance for a, b in zip(found, wanted))


def check_printout(browser, paper, fold, flip):
    pdf = browser.pdf()
    sizes = page_sizes(pdf)
    assert len(sizes) == 2, f"{fold} on {paper} came to {len(sizes)} pages"
    for size in sizes:
        # Chromium rounds a page's size to about a whole point.
        assert are_close(size, MILLIMETERS[paper], MILLIMETERS_PER_POINT), (fold, paper, size)

    # printing.tests checks where the page puts the marks. Here they show that it wasn't scaled.
    for side, found in zip(["outside", "inside"], fold_marks(pdf), strict=True):
        marks = f"[...document.querySelectorAll('.printout .{side} .fold-mark')]"
        wanted = browser.run(f"{marks}.map(mark => parseInt(mark.getAttribute('d').slice(1)) / 10)")
        assert len(wanted) == CREASES[fold], (fold, paper, side, wanted)
        if side == "inside" and flip == "long_edge":
            wanted = [MILLIMETERS[paper][0] - x for x in wanted]
        assert are_close(found, wanted, 0.05), (fold, paper, side, found, wanted)


def check_site(browser):
    for paper, fold in itertools.product(MILLIMETERS, CREASES):
        browser.choose(paper)
        browser.find(f".printout.paper-{paper}")
        browser.click(f"[aria-label='{fold} fold']")
        browser.find(f"[aria-label='{fold} fold'][aria-pressed=true]")
        for flip in ["short_edge", "long_edge"]:
            browser.click(".tools > .primary")
            browser.choose(flip)

            # The browser's own Print command can be given while the dialog is open.
            check_printout(browser, paper, fold, flip)
            browser.click(".print-dialog footer .end")
            browser.find("body:not(:has(.print-dialog))")
            check_printout(browser, paper, fold, flip)


class QuietHandler(http.server.SimpleHTTPRequestHandler):
    def log_message(self, *_):
        pass


def check_in_chromium(check):
    signal.signal(signal.SIGALRM, lambda *_: sys.exit("It took more than five minutes."))
    signal.alarm(300)

    handler = functools.partial(QuietHandler, directory=os.environ["SITE"])
    server = http.server.ThreadingHTTPServer(("127.0.0.1", 0), handler)
    threading.Thread(target=server.serve_forever, daemon=True).start()
    with tempfile.TemporaryDirectory(ignore_cleanup_errors=True) as profile:
        browser = Chromium(profile)
        try:
            browser.visit(f"http://127.0.0.1:{server.server_port}/")
            check(browser)
        finally:
            browser.close()


if __name__ == "__main__":
    check_in_chromium(check_site)
