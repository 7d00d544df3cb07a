#!/usr/bin/env python3
"""Checks what happens while a picture is still being read: Print waits, and its place may go.

A page test waits for each read to finish, so here the browser's decoder is held back.
"""
import json
import sys
import time

sys.dont_write_bytecode = True
from two_pages import check_in_chromium

HELPERS = """
    const decode = window.createImageBitmap.bind(window)
    window.hold = () => { window.gate = new Promise(resolve => window.release = resolve) }
    window.createImageBitmap = async (...given) => { await window.gate; return decode(...given) }
    if (sessionStorage.isHeld) hold()

    window.printouts = []
    window.print = () => printouts.push(document.querySelectorAll('.printout image').length)

    window.painted = async (name, type, width, height, paint) => {
      const canvas = new OffscreenCanvas(width, height)
      paint(canvas.getContext('2d'), width, height)
      return new File([await canvas.convertToBlob({type})], name)
    }
    window.give = (file, target) => {
      const dataTransfer = new DataTransfer()
      dataTransfer.items.add(file)
      if (target.type == 'file') {
        target.files = dataTransfer.files
        target.dispatchEvent(new Event('change', {bubbles: true}))
      } else for (const type of ['dragenter', 'dragover', 'drop']) {
        target.dispatchEvent(new DragEvent(type, {dataTransfer, bubbles: true, cancelable: true}))
      }
    }
"""
SHOP = "painted('shop.png', 'image/png', 1200, 800, pen => pen.fillRect(0, 0, 600, 800))"
FORM = "#editor input[type=file]"


def result_of(browser, promise):
    outcome = browser.call(
        "Runtime.evaluate", expression=promise, awaitPromise=True, returnByValue=True
    )
    assert "exceptionDetails" not in outcome, outcome
    return outcome["result"].get("value")


def wait_until(browser, condition):
    deadline = time.monotonic() + 90
    while not browser.run(condition):
        assert time.monotonic() < deadline, (condition, browser.run("document.body.innerText"))
        time.sleep(0.05)


def reload(browser):
    browser.run("window.isOld = true")
    browser.call("Page.reload")
    wait_until(browser, "!window.isOld && !!document.querySelector('.printout')")


def add_helpers(browser):
    browser.find(".printout")
    browser.call("Page.enable")
    browser.call("Page.addScriptToEvaluateOnNewDocument", source=HELPERS)


def start_blank(browser):
    browser.run("""localStorage.flyer = '{"fold": "roll"}'""")
    reload(browser)


def give(browser, file, selector):
    result_of(browser, f"{file}.then(file => give(file, {browser.find(selector)}))")


def press(browser, label):
    buttons = "[...document.querySelectorAll('button, [role=menuitem], [role=tab]')]"
    is_it = f"it => (it.ariaLabel ?? it.textContent.trim()) == {json.dumps(label)}"
    wait_until(browser, f"{buttons}.some({is_it})")
    browser.run(f"{buttons}.find({is_it}).click()")
    result_of(browser, "new Promise(requestAnimationFrame)")


def check_print_waits(browser):
    start_blank(browser)
    browser.run("hold()")
    give(browser, SHOP, "[data-paper='2']")
    for source in ["her file", "storage"]:
        for label in ["Print…", "Print", "Cancel", "Print…", "Print"]:
            press(browser, label)
        time.sleep(0.5)
        assert browser.run("printouts") == [], source
        assert "Waiting" in browser.run(f"{browser.find('.print-dialog footer')}.textContent")
        browser.run("release()")
        browser.find("body:not(:has(.print-dialog))")
        wait_until(browser, "printouts.length > 0")
        assert browser.run("printouts") == [1], source
        browser.run("sessionStorage.isHeld = true")
        reload(browser)

    # Cancel stops a print that was waiting.
    for label in ["Print…", "Print", "Cancel"]:
        press(browser, label)
    browser.run("sessionStorage.clear(); release()")
    browser.find(".printout image")
    time.sleep(0.5)
    assert browser.run("printouts") == []


def check_place_goes(browser):
    panel = "[data-paper='6']"
    for before, target, meanwhile, has_gone in [
        (["Add picture"], FORM, ["Remove"], True),
        (["Add picture"], FORM, ["New", "Bakery sample"], True),
        (["Add picture"], FORM, ["Remove", "Undo", "Gate fold", "cake"], False),
        ([], panel, ["Half fold"], True),
        ([], panel, ["New", "Bakery sample"], True),
        (["Add note", "New", "Blank flyer"], panel, ["Undo"], True),
        (["Add note"], panel, ["Remove", "Add offer", "Undo", "Fern"], False),
    ]:
        start_blank(browser)
        for label in before:
            press(browser, label)
        browser.run("hold()")
        give(browser, SHOP, target)
        for label in meanwhile:
            press(browser, label)

        saved = browser.run("localStorage.flyer")
        browser.run("release()")
        outcome = browser.find(".toast[data-kind=error], [data-block='shop.png']")
        is_told = "that you chose has gone" in browser.run(f"{outcome}.textContent")
        is_unchanged = browser.run("localStorage.flyer") == saved
        assert is_told == is_unchanged == has_gone, meanwhile


def check_form_goes_while_choosing(browser):
    start_blank(browser)
    press(browser, "Add picture")
    browser.run(f"window.chooser = {browser.find(FORM)}; null")
    press(browser, "Use my own picture")

    # Only another window could do this while the browser's file chooser is open.
    press(browser, "Remove")
    saved = browser.run("localStorage.flyer")
    result_of(browser, f"{SHOP}.then(file => give(file, chooser))")
    wait_until(browser, "document.body.innerText.includes('that you chose has gone')")
    assert browser.run("localStorage.flyer") == saved

    # If the form stays, the file is taken just once.
    press(browser, "Undo")
    browser.click("[data-block]")
    press(browser, "Use my own picture")
    give(browser, "Promise.resolve(new File(['Dear customer'], 'letter.png'))", FORM)
    give(browser, SHOP, "[data-paper='2']")
    browser.find("[data-block='shop.png']")
    toasts = browser.run("[...document.querySelectorAll('.toast')].map(it => it.textContent)")
    assert sum("letter.png" in toast for toast in toasts) == 1, toasts


def check_site(browser):
    add_helpers(browser)
    check_print_waits(browser)
    check_place_goes(browser)
    check_form_goes_while_choosing(browser)


if __name__ == "__main__":
    check_in_chromium(check_site)
