#!/usr/bin/env python3
"""Checks what happens while a picture is still being read: Print waits, and its place may go.

A page test waits for each read to finish, so here the browser's decoder is held back.
"""
import json
import sys
import time

sys.dont_write_bytecode = True
from shared.chromium import check_in_chromium
from shared.picture_files import FORM, add_helpers, give, start_blank

SHOP = "painted('shop.png', 'image/png', 1200, 800, pen => pen.fillRect(0, 0, 600, 800))"


def check_print_waits(browser):
    start_blank(browser)
    browser.run("hold()")
    give(browser, SHOP, "[data-paper='2']")
    for source in ["her file", "storage"]:
        for label in ["Print…", "Print", "Cancel", "Print…", "Print"]:
            browser.press(label)
        time.sleep(0.5)
        assert browser.run("printouts") == [], source
        assert "Waiting" in browser.run(f"{browser.find('.print-dialog footer')}.textContent")
        browser.run("release()")
        browser.find("body:not(:has(.print-dialog))")
        browser.wait_until("printouts.length > 0")
        assert browser.run("printouts") == [1], source
        browser.run("sessionStorage.isHeld = true")
        browser.reload()

    # Cancel stops a print that was waiting.
    for label in ["Print…", "Print", "Cancel"]:
        browser.press(label)
    browser.run("sessionStorage.clear(); release()")
    browser.find(".printout image")
    time.sleep(0.5)
    assert browser.run("printouts") == []


def check_place_goes(browser):
    panel = "[data-paper='6']"
    for before, target, meanwhile, has_gone in [
        (["Add picture"], FORM, ["Remove"], True),
        (["Add picture"], FORM, ["New", "Bakery sample"], True),
        (["Add picture"], FORM, ["Remove", "Undo", "Gate fold", "cake"], False),
        ([], panel, ["Half fold"], True),
        ([], panel, ["New", "Bakery sample"], True),
        (["Add note", "New", "Blank flyer"], panel, ["Undo"], True),
        (["Add note"], panel, ["Remove", "Add offer", "Undo", "Fern"], False),
    ]:
        start_blank(browser)
        for label in before:
            browser.press(label)
        browser.run("hold()")
        give(browser, SHOP, target)
        for label in meanwhile:
            browser.press(label)

        saved = browser.run("localStorage.flyer")
        browser.run("release()")
        outcome = browser.find(".toast[data-kind=error], [data-block='shop.png']")
        is_told = "that you chose has gone" in browser.run(f"{outcome}.textContent")
        is_unchanged = browser.run("localStorage.flyer") == saved
        assert is_told == is_unchanged == has_gone, meanwhile


def named(name):
    headline = {"kind": "headline", "title": name, "is_essential": True}
    return {"fold": "half", "items": [{"id": 1, "panel": 0, "block": headline}], "next_id": 2}


def check_other_version_is_opened(browser):
    """Two versions of one flyer have one identity, but a picture is meant for just one of them."""
    open_lunch = ["New", "Earlier flyers", "Lunch (half fold, 1 block)"]
    for is_undone in [False, True]:
        for key, value in [("flyer", named("Dinner")), ("shelf", [named("Lunch")])]:
            browser.run(f"localStorage.{key} = {json.dumps(json.dumps(value))}")
        browser.reload()
        for label in open_lunch:
            browser.press(label)
        browser.click("[data-block='Lunch']")
        browser.run(f"{browser.find('#field-title')}.select()")
        browser.call("Input.insertText", text="Lunch 2")
        browser.find("[data-block='Lunch 2']")

        browser.run("hold()")
        give(browser, SHOP, "[data-paper='2']")
        for label in open_lunch:
            browser.press(label)
        browser.find("[data-block='Lunch']")
        saved = browser.run("localStorage.flyer")
        lunch_2 = json.loads(browser.run("localStorage.shelf"))[0]
        assert lunch_2["given_identity"] == json.loads(saved)["given_identity"]
        if is_undone:
            browser.press("Undo")

        browser.run("release()")
        outcome = browser.find(".toast[data-kind=error], [data-paper='2'] [data-block='shop.png']")
        is_told = "block or panel that you chose has gone" in browser.run(f"{outcome}.textContent")
        is_unchanged = browser.run("localStorage.flyer") == saved
        assert is_told == is_unchanged == (not is_undone), is_undone
        names = browser.run("[...document.querySelectorAll('.block')].map(it => it.dataset.block)")
        assert names == (["Lunch 2", "shop.png"] if is_undone else ["Lunch"]), names


def check_form_goes_while_choosing(browser):
    start_blank(browser)
    browser.press("Add picture")
    browser.run(f"window.chooser = {browser.find(FORM)}; null")
    browser.press("Use my own picture")

    # Only another window could do this while the browser's file chooser is open.
    browser.press("Remove")
    saved = browser.run("localStorage.flyer")
    browser.result_of(f"{SHOP}.then(file => give(file, chooser))")
    browser.wait_until("document.body.innerText.includes('that you chose has gone')")
    assert browser.run("localStorage.flyer") == saved

    # If the form stays, the file is taken just once.
    browser.press("Undo")
    browser.click("[data-block]")
    browser.press("Use my own picture")
    give(browser, "Promise.resolve(new File(['Dear customer'], 'letter.png'))", FORM)
    give(browser, SHOP, "[data-paper='2']")
    browser.find("[data-block='shop.png']")
    toasts = browser.run("[...document.querySelectorAll('.toast')].map(it => it.textContent)")
    assert sum("letter.png" in toast for toast in toasts) == 1, toasts


def check_site(browser):
    add_helpers(browser)
    check_print_waits(browser)
    check_place_goes(browser)
    check_form_goes_while_choosing(browser)
    check_other_version_is_opened(browser)


if __name__ == "__main__":
    check_in_chromium(check_site)
