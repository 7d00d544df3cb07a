"""Sets up the screen, and reads what Chromium paints on it."""
import base64
import json


def resize(browser, width, height):
    size = {"width": width, "height": height, "deviceScaleFactor": 1, "mobile": False}
    browser.call("Emulation.setDeviceMetricsOverride", **size)


def emulate(browser, media="screen", scheme="light", is_forced=False):
    """Motion is always reduced, so that a screenshot catches nothing on its way."""
    features = {
        "forced-colors": "active" if is_forced else "none",
        "prefers-color-scheme": scheme,
        "prefers-reduced-motion": "reduce",
    }
    browser.call(
        "Emulation.setEmulatedMedia",
        media=media,
        features=[{"name": name, "value": value} for name, value in features.items()],
    )


def pixels(browser, selector, margin=0):
    """For each match, the rows of colors on the screen there and `margin` pixels around it."""
    screen = browser.call("Page.captureScreenshot")["data"]
    matches = browser.result_of(f"""(async () => {{
      const bytes = Uint8Array.from(atob('{screen}'), letter => letter.charCodeAt(0))
      const screen = await createImageBitmap(new Blob([bytes]))
      const pen = new OffscreenCanvas(screen.width, screen.height).getContext('2d')
      pen.drawImage(screen, 0, 0)
      return [...document.querySelectorAll({json.dumps(selector)})].map(element => {{
        const box = element.getBoundingClientRect(), margin = {margin}
        const [x, y, width, height] = [box.x, box.y, box.width, box.height].map(Math.round)
        const area =
          pen.getImageData(x - margin, y - margin, width + 2 * margin, height + 2 * margin)
        return [area.width, btoa(Array.from(area.data, byte => String.fromCharCode(byte)).join(''))]
      }})
    }})()""")
    assert matches, selector
    return [rows_of(base64.b64decode(data), width) for width, data in matches]


def rows_of(data, width):
    colors = list(zip(data[0::4], data[1::4], data[2::4]))
    return [colors[at : at + width] for at in range(0, len(colors), width)]
