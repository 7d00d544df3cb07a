#!/usr/bin/env python3
"""Checks what happens while a picture is still being read: Print waits, and its place may go.

A page test waits for each read to finish, so here the browser's decoder is held back.
"""
import sys
import time

sys.dont_write_bytecode = True
from shared.chromium import check_in_chromium
from shared.picture_files import FORM, add_helpers, give, start_blank

SHOP = "painted('shop.png', 'image/png', 1200, 800, pen => pen.fillRect(0, 0, 600, 800))"


def check_print_waits(browser):
    start_blank(browser)
    browser.run("hold()")
    give(browser, SHOP, "[data-paper='2']")
    for source in ["her file", "storage"]:
        for label in ["Print…", "Print", "Cancel", "Print…", "Print"]:
            browser.press(label)
        time.sleep(0.5)
        assert browser.run("printouts") == [], source
        assert "Waiting" in browser.run(f"{browser.find('.print-dialog footer')}.textContent")
        browser.run("release()")
        browser.find("body:not(:has(.print-dialog))")
        browser.wait_until("printouts.length > 0")
        assert browser.run("printouts") == [1], source
        browser.run("sessionStorage.isHeld = true")
        browser.reload()

    # Cancel stops a print that was waiting.
    for label in ["Print…", "Print", "Cancel"]:
        browser.press(label)
    browser.run("sessionStorage.clear(); release()")
    browser.find(".printout image")
    time.sleep(0.5)
    assert browser.run("printouts") == []


def check_place_goes(browser):
    panel = "[data-paper='6']"
    for before, target, meanwhile, has_gone in [
        (["Add picture"], FORM, ["Remove"], True),
        (["Add picture"], FORM, ["New", "Bakery sample"], True),
        (["Add picture"], FORM, ["Remove", "Undo", "Gate fold", "cake"], False),
        ([], panel, ["Half fold"], True),
        ([], panel, ["New", "Bakery sample"], True),
        (["Add note", "New", "Blank flyer"], panel, ["Undo"], True),
        (["Add note"], panel, ["Remove", "Add offer", "Undo", "Fern"], False),
    ]:
        start_blank(browser)
        for label in before:
            browser.press(label)
        browser.run("hold()")
        give(browser, SHOP, target)
        for label in meanwhile:
            browser.press(label)

        saved = browser.run("localStorage.flyer")
        browser.run("release()")
        outcome = browser.find(".toast[data-kind=error], [data-block='shop.png']")
        is_told = "that you chose has gone" in browser.run(f"{outcome}.textContent")
        is_unchanged = browser.run("localStorage.flyer") == saved
        assert is_told == is_unchanged == has_gone, meanwhile


def check_form_goes_while_choosing(browser):
    start_blank(browser)
    browser.press("Add picture")
    browser.run(f"window.chooser = {browser.find(FORM)}; null")
    browser.press("Use my own picture")

    # Only another window could do this while the browser's file chooser is open.
    browser.press("Remove")
    saved = browser.run("localStorage.flyer")
    browser.result_of(f"{SHOP}.then(file => give(file, chooser))")
    browser.wait_until("document.body.innerText.includes('that you chose has gone')")
    assert browser.run("localStorage.flyer") == saved

    # If the form stays, the file is taken just once.
    browser.press("Undo")
    browser.click("[data-block]")
    browser.press("Use my own picture")
    give(browser, "Promise.resolve(new File(['Dear customer'], 'letter.png'))", FORM)
    give(browser, SHOP, "[data-paper='2']")
    browser.find("[data-block='shop.png']")
    toasts = browser.run("[...document.querySelectorAll('.toast')].map(it => it.textContent)")
    assert sum("letter.png" in toast for toast in toasts) == 1, toasts


def check_site(browser):
    add_helpers(browser)
    check_print_waits(browser)
    check_place_goes(browser)
    check_form_goes_while_choosing(browser)


if __name__ == "__main__":
    check_in_chromium(check_site)
