#!/usr/bin/env python3
"""Checks that Japanese which is typed past a field's limit is cut once it's converted, and says so.

A page test types whole keys, and has no input method.
"""
import sys

sys.dont_write_bytecode = True
from shared.chromium import check_in_chromium


def check_composing(browser):
    browser.click("[aria-label='Edit Country loaf']")
    field = browser.find("#field-detail")

    def shown():
        browser.next_frame()
        message = browser.run("document.querySelector('#limit-detail').textContent")
        return browser.run(f"{field}.value"), "The limit is 60" in message

    def compose(spelling, converted):
        browser.run(f"{field}.focus(); {field}.select()")
        browser.call("Input.insertText", text="1" * 57 + "円")
        browser.run(f"{field}.setSelectionRange(57, 57)")
        for end in range(1, len(spelling) + 1):
            caret = {"selectionStart": end, "selectionEnd": end}
            browser.call("Input.imeSetComposition", text=spelling[:end], **caret)
            assert shown() == ("1" * 57 + spelling[:end] + "円", False), shown()
        browser.call("Input.insertText", text=converted)

    compose("ぜいこみ", "税込")
    assert shown() == ("1" * 57 + "税込円", False), shown()
    for converted in ["税込価格", "ぜいこみかかく"]:
        compose("ぜいこみかかく", converted)
        assert shown() == ("1" * 57 + converted[:2] + "円", True), shown()
        assert browser.run(f"{field}.selectionEnd") == 59


if __name__ == "__main__":
    check_in_chromium(check_composing)
