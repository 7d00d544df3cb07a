#!/usr/bin/env python3
"""Checks by their pixels that the panels she edits can be read with forced colors on.

A page test can't force colors, or see what the browser paints.
"""
import collections
import sys

sys.dont_write_bytecode = True
from shared.chromium import check_in_chromium
from shared.screen import emulate, pixels, resize

BROWN, WHITE = (0x4A, 0x23, 0x18), (255, 255, 255)
LOAF = "[data-block='Country loaf']"


def contrast(one, other):
    """As WCAG measures it, from 1 to 21."""
    def luminance(color):
        linear = [c / 3294.6 if c <= 10 else ((c / 255 + 0.055) / 1.055) ** 2.4 for c in color]
        return 0.2126 * linear[0] + 0.7152 * linear[1] + 0.0722 * linear[2]

    darker, lighter = sorted([luminance(one), luminance(other)])
    return (lighter + 0.05) / (darker + 0.05)


def colors_in(rows):
    return collections.Counter(color for row in rows for color in row)


def expect_words_on(browser, selector, paper):
    [colors] = map(colors_in, pixels(browser, selector))
    assert colors.most_common(1)[0][0] == paper, (selector, colors.most_common(1))
    assert max(contrast(color, paper) for color in colors) >= 7, selector


def sides(rows, depth):
    """The pixels that lead in from the middle of each side."""
    across, down = rows[len(rows) // 2], [row[len(row) // 2] for row in rows]
    return [across[:depth], across[-depth:], down[:depth], down[-depth:]]


def expect_edges(browser):
    for number, rows in enumerate(pixels(browser, ".paper", margin=3), 1):
        for side in sides(rows, 6):
            assert max(contrast(*pair) for pair in zip(side, side[1:])) >= 7, (number, side)


def expect_marked_when_selected(browser, block):
    [before] = pixels(browser, block, margin=7)
    browser.click(block)
    browser.find(f"{block}[aria-current=true]")
    [after] = pixels(browser, block, margin=7)
    for plain, marked in zip(sides(before, 7), sides(after, 7)):
        assert sum(contrast(*pair) >= 4.5 for pair in zip(plain, marked)) >= 2, (block, marked)
    browser.run("document.querySelector('#editor header button:last-child').click()")
    browser.find("body:not(:has(#editor))")
    browser.run("document.activeElement.blur()")


def check_bakery(browser):
    for scheme in ["light", "dark"]:
        emulate(browser, scheme=scheme, is_forced=True)
        expect_words_on(browser, "[data-block='Early Bird Bakery']", BROWN)
        expect_words_on(browser, "[data-block='Opening hours']", WHITE)
        expect_edges(browser)
        expect_marked_when_selected(browser, LOAF)


def insides(browser):
    """All that has the flyer's own colors, less the rim where a neighbor's shadow falls."""
    return pixels(browser, ".paper", margin=-10) + pixels(browser, ".themes span", margin=-8)


def check_every_look(browser):
    """Whatever is on a panel is painted just as it is when colors aren't forced."""
    for template, theme in [
        ("Bakery sample", "Ink saver"),
        ("Florist sample", "Fern"),
        ("Bike shop sample", "Harbor"),
        ("Blank flyer", "Plum"),
    ]:
        for label in ["New", template, theme]:
            browser.press(label)
        for scheme in ["light", "dark"]:
            emulate(browser, scheme=scheme, is_forced=False)
            usual = insides(browser)
            emulate(browser, scheme=scheme, is_forced=True)
            for at, (wanted, found) in enumerate(zip(usual, insides(browser), strict=True)):
                assert colors_in(found) == colors_in(wanted), (template, scheme, at)
            expect_edges(browser)
            if template != "Blank flyer":
                expect_marked_when_selected(browser, "[data-paper='1'] li:last-child .block")


def check_site(browser):
    browser.find(".paper")
    resize(browser, 1600, 1400)
    check_bakery(browser)
    check_every_look(browser)


if __name__ == "__main__":
    check_in_chromium(check_site)
