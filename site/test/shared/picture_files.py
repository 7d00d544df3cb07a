"""Paints picture files inside the page, and gives them to it as a person would."""

# hold() keeps every picture from being decoded until release(). `printouts` has the number of
# pictures that were ready each time that the page asked to print.
HELPERS = """
    const decode = window.createImageBitmap.bind(window)
    window.hold = () => { window.gate = new Promise(resolve => window.release = resolve) }
    window.createImageBitmap = async (...given) => { await window.gate; return decode(...given) }
    if (sessionStorage.isHeld) hold()

    window.printouts = []
    window.print = () => printouts.push(document.querySelectorAll('.printout image').length)

    window.painted = async (name, type, width, height, paint) => {
      const canvas = new OffscreenCanvas(width, height)
      paint(canvas.getContext('2d'), width, height)
      return new File([await canvas.convertToBlob({type})], name)
    }
    window.give = (file, target) => {
      const dataTransfer = new DataTransfer()
      dataTransfer.items.add(file)
      if (target.type == 'file') {
        target.files = dataTransfer.files
        target.dispatchEvent(new Event('change', {bubbles: true}))
      } else for (const type of ['dragenter', 'dragover', 'drop']) {
        target.dispatchEvent(new DragEvent(type, {dataTransfer, bubbles: true, cancelable: true}))
      }
    }
"""
FORM = "#editor input[type=file]"


def add_helpers(browser):
    browser.find(".printout")
    browser.call("Page.enable")
    browser.call("Page.addScriptToEvaluateOnNewDocument", source=HELPERS)


def start_blank(browser):
    browser.run("""localStorage.flyer = '{"fold": "roll"}'""")
    browser.reload()


def give(browser, file, selector):
    browser.result_of(f"{file}.then(file => give(file, {browser.find(selector)}))")
