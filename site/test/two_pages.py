#!/usr/bin/env python3
"""Prints the built site to PDF in Chromium, and checks that it comes to two pages of each paper.

A page test sees the print styles, but never splits the page into sheets, so it can't check this.
"""
import itertools
import sys

sys.dont_write_bytecode = True
from shared.chromium import check_in_chromium
from shared.pdf import MILLIMETERS_PER_POINT, fold_marks, page_sizes

MILLIMETERS = {"a4": (297, 210), "letter": (279.4, 215.9), "legal": (355.6, 215.9)}
CREASES = {"Half": 1, "Roll": 2, "Zigzag": 2, "Gate": 3}


def are_close(found, wanted, tolerance):
    return len(found) == len(wanted) and all(abs(a - b) < tolerance for a, b in zip(found, wanted))


def check_printout(browser, paper, fold, flip):
    pdf = browser.pdf()
    sizes = page_sizes(pdf)
    assert len(sizes) == 2, f"{fold} on {paper} came to {len(sizes)} pages"
    for size in sizes:
        # Chromium rounds a page's size to about a whole point.
        assert are_close(size, MILLIMETERS[paper], MILLIMETERS_PER_POINT), (fold, paper, size)

    # printing.tests checks where the page puts the marks. Here they show that it wasn't scaled.
    for side, found in zip(["outside", "inside"], fold_marks(pdf), strict=True):
        marks = f"[...document.querySelectorAll('.printout .{side} .fold-mark')]"
        wanted = browser.run(f"{marks}.map(mark => parseInt(mark.getAttribute('d').slice(1)) / 10)")
        assert len(wanted) == CREASES[fold], (fold, paper, side, wanted)
        if side == "inside" and flip == "long_edge":
            wanted = [MILLIMETERS[paper][0] - x for x in wanted]
        assert are_close(found, wanted, 0.05), (fold, paper, side, found, wanted)


def check_site(browser):
    for paper, fold in itertools.product(MILLIMETERS, CREASES):
        browser.choose(paper)
        browser.find(f".printout.paper-{paper}")
        browser.click(f"[aria-label='{fold} fold']")
        browser.find(f"[aria-label='{fold} fold'][aria-pressed=true]")
        for flip in ["short_edge", "long_edge"]:
            browser.click(".tools > .primary")
            browser.choose(flip)

            # The browser's own Print command can be given while the dialog is open.
            check_printout(browser, paper, fold, flip)
            browser.click(".print-dialog footer .end")
            browser.find("body:not(:has(.print-dialog))")
            check_printout(browser, paper, fold, flip)


if __name__ == "__main__":
    check_in_chromium(check_site)
