#!/usr/bin/env python3
"""Checks her own pictures by their pixels, at the largest size, and that none is sent or fetched.

A page test can measure a picture, but can't see what the browser paints there.
"""
import sys

sys.dont_write_bytecode = True
from shared.chromium import check_in_chromium
from shared.pdf import page_sizes
from shared.picture_files import FORM, add_helpers, give, start_blank
from shared.screen import emulate, pixels, resize

RED, GREEN, BLUE, BLACK = (255, 0, 0), (0, 255, 0), (0, 0, 255), (0, 0, 0)

# This paints the top left quarter red, the top right green and the bottom left blue.
QUARTERS = """(pen, width, height) => ['#f00', '#0f0', '#00f'].forEach((color, at) => {
  pen.fillStyle = color
  pen.fillRect(at % 2 * width / 2, (at >> 1) * height / 2, width / 2, height / 2)
})"""
QUARTER_TURN = b"\xff\xe1\0\x22Exif\0\0MM\0*\0\0\0\x08\0\1\1\x12\0\3\0\0\0\1\0\6\0\0\0\0\0\0"


def logo(width, height):
    return f"painted('logo.png', 'image/png', {width}, {height}, {QUARTERS})"


def phone_photo(width, height, size=0):
    """It's tagged to be turned a quarter clockwise, and padded to `size` bytes."""
    return f"""painted('', 'image/jpeg', {width}, {height}, {QUARTERS}).then(plain => {{
      const tag = new Uint8Array({list(QUARTER_TURN)})
      const padding = new Uint8Array(Math.max(0, {size} - plain.size - tag.length))
      return new File([plain.slice(0, 2), tag, plain.slice(2), padding], 'phone.jpg')
    }})"""


def corner_colors(browser, place):
    """What's on the screen in the middle of each quarter of the picture, in reading order."""
    image = f"{place} image"
    browser.result_of(f"{browser.find(image)}.decode()")
    [rows] = pixels(browser, image)
    height, width = len(rows), len(rows[0])
    return [rows[height * down // 4][width * across // 4] for down in [1, 3] for across in [1, 3]]


def expect_colors(browser, place, wanted):
    found = corner_colors(browser, place)
    differences = [abs(a - b) for pair in zip(found, wanted) for a, b in zip(*pair)]

    # The folded preview shades a panel that's at a slant.
    assert max(differences) <= (40 if ".face" in place else 4), (place, found, wanted)


def expect_everywhere(browser, wanted):
    browser.press("Folded")
    browser.press("Pick it up")
    expect_colors(browser, "[data-paper='1']", wanted)
    expect_colors(browser, ".face [data-panel='1']", wanted)
    browser.press("Flat sheet")
    expect_colors(browser, ".sides [data-panel='1']", wanted)
    emulate(browser, "print")
    expect_colors(browser, ".printout [data-panel='1']", wanted)
    emulate(browser, "screen")

    pdf = browser.pdf()
    assert len(page_sizes(pdf)) == 2 and b"/Subtype /Image" in pdf


def choose(browser, file):
    before = browser.run("localStorage.flyer")
    give(browser, file, FORM)
    browser.wait_until(f"localStorage.flyer != {before!r}")


def check_pixels(browser):
    start_blank(browser)
    browser.press("Add picture")
    ground = browser.run(browser.find(".printout [data-panel='1'] > rect") + ".getAttribute('fill')")
    brown = tuple(bytes.fromhex(ground[1:]))

    # The first of each pair is kept as it is, and the second as a smaller copy.
    for size in [(800, 600), (4000, 3000)]:
        choose(browser, phone_photo(*size))
        expect_everywhere(browser, [BLUE, RED, BLACK, GREEN])
        choose(browser, logo(*size))
        expect_everywhere(browser, [RED, GREEN, BLUE, brown])


def check_largest(browser):
    choose(browser, phone_photo(10_000, 5000, size=20_000_000))
    expect_everywhere(browser, [BLUE, RED, BLACK, GREEN])
    give(browser, phone_photo(80, 60, size=20_000_001), FORM)
    assert "larger than 20 MB" in browser.run(browser.find(".toast") + ".textContent")


def check_nothing_is_fetched(browser):
    browser.run("""
        URL.createObjectURL = (make => blob => { window.download = blob; return make(blob) })(
          URL.createObjectURL)
        HTMLAnchorElement.prototype.click = () => {}
    """)
    browser.press("Save to a file")
    browser.wait_until("!!window.download")
    hostile = """download.text().then(text => {
      const card = JSON.parse(text), address = location.origin + '/logo.png'
      card.items[0].block.own.file_name = `<img src="${address}">`
      card.items[0].block.own.image.digest = address
      card.pictures = {[address]: address}
      return new File([JSON.stringify(card)], 'flyer.json')
    })"""
    give(browser, hostile, "header input[type=file]")
    assert "is missing" in browser.run(browser.find(".flawed") + ".textContent")

    # This covers every check since the page was loaded.
    fetched = browser.run("performance.getEntriesByType('resource').map(entry => entry.name)")
    assert all(name.endswith((".js", ".css", "favicon.ico")) for name in fetched), fetched


def check_site(browser):
    add_helpers(browser)
    resize(browser, 1400, 1000)
    emulate(browser, "screen")
    check_pixels(browser)
    check_largest(browser)
    check_nothing_is_fetched(browser)


if __name__ == "__main__":
    check_in_chromium(check_site)
