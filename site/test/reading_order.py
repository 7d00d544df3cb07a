#!/usr/bin/env python3
"""Checks that each printed line runs the way that its language does, and stays in its place.

A page test can measure a line, but not the letters in it.
"""
import json
import sys

sys.dont_write_bytecode = True
from shared.chromium import check_in_chromium

RUNS_LEFTWARD = {
    "ברוכים הבאים!": True,
    "יש WiFi חינם.": True,
    "مرحبا بكم!": True,
    "Welcome!": False,
    "9:00–17:30": False,
}


def check_lines(browser):
    block = {"kind": "note", "body": "\n".join(RUNS_LEFTWARD), "is_essential": True}
    flyer = {"fold": "half", "items": [{"id": 1, "panel": 1, "block": block}], "next_id": 2}
    browser.find(".printout")
    browser.run(f"localStorage.setItem('flyer', {json.dumps(json.dumps(flyer))})")
    browser.call("Page.reload")
    browser.find("[aria-label='Half fold'][aria-pressed=true]")
    browser.call("Emulation.setEmulatedMedia", media="print")

    lines = browser.run("""
        [...document.querySelectorAll('.printout [data-panel="2"] text')].map(line => ({
          words: line.textContent,
          first: line.getExtentOfChar(0).x,
          last: line.getExtentOfChar(line.getNumberOfChars() - 1).x,
          left: line.getBBox().x,
        }))
    """)
    assert [line["words"] for line in lines] == list(RUNS_LEFTWARD), lines
    for line in lines:
        assert (line["last"] < line["first"]) == RUNS_LEFTWARD[line["words"]], line
        assert abs(line["left"]) < 5, line  # That's half a millimeter from the block's edge.


if __name__ == "__main__":
    check_in_chromium(check_lines)
