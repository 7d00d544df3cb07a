// The steps and questions that the page's tests share. Their flyers are in rules/helpers.tests.
import json
import test_tabs { BrowserTab, css, open_tab }
import ./rules/flyer { Flyer }

// Opens the page on this flyer, with those under Earlier flyers. Unless the test has given them
// identities, they're saved as an older version of the page would have saved them.
pub fn showing(card: Flyer, earlier: List<Flyer> = []) -> BrowserTab {
  tab = open_tab("/")
  tab.set_frame_rate(4)
  tab.store(:local, "flyer", json.encode(card))
  if not earlier.is_empty() { tab.store(:local, "shelf", json.encode(earlier)) }
  tab
}

// A tab that the browser has frozen doesn't hear of what another one saves.
pub fn save_unheard(tab: BrowserTab, card: Flyer) {
  tab.store(:local, "flyer", json.encode(card), is_heard: false)
}

pub fn saved_in(tab: BrowserTab) -> Text {
  tab.stored(:local, "flyer") else panic("nothing was saved")
}

pub fn choose_new(tab: BrowserTab, choice: Str) {
  tab.click("New")
  tab.click(choice)
}

pub fn open_file(tab: BrowserTab, contents: Str) {
  tab.add_file("flyer.json", "application/json", contents.bytes)
  tab.type(css("header input[type=file]"), "flyer.json")
}

pub fn chosen_fold(tab: BrowserTab) -> Text { tab.name_of(css(".fold-picker [aria-pressed=true]")) }

pub fn chosen_colors(tab: BrowserTab) -> Text { tab.name_of(css(".themes [aria-pressed=true]")) }

pub fn paper(number: Int) -> Text { css("[data-paper='{number}']") }
pub fn block(name: Str) -> Text { css(".paper [data-block='{name}']") }

// The names of the blocks on the panel that has this number on the page.
pub fn blocks_on(tab: BrowserTab, number: Int) -> List<Text> {
  tab.texts(css("[data-paper='{number}'] .block .sr-only"))
}

pub fn all_blocks(tab: BrowserTab) -> List<Text> { tab.texts(css(".paper .block .sr-only")) }

// `panel` is its number and its name, as in "6. Back".
pub fn send(tab: BrowserTab, name: Str, panel: Str) {
  tab.press_in("Edit {name}", "enter")
  tab.type("Panel", panel)
  tab.click("Done")
}

// Chooses a file in the form of the picture block that's selected.
pub fn choose_picture(tab: BrowserTab, name: Str, contents: [u8]) {
  tab.add_file(name, if name.ends_with(".png") { "image/png" } else { "image/jpeg" }, contents)
  tab.type(css("#editor input[type=file]"), name)
}

// The width and height of each of her pictures that's printed on a panel, in tenths of a
// millimeter.
pub fn printed_pictures(tab: BrowserTab, number: Int) -> List<(Int, Int)> {
  images = css(".printout [data-panel='{number}'] image")
  if tab.count(images) == 0 { return [] }
  tab.set_printing(true)
  boxes = tab.bounding_boxes(images)
  tab.set_printing(false)
  boxes.map(box => (tenths(box.width), tenths(box.height)))
}

pub fn tenths(pixels: F64) -> Int { (pixels * 254.0 / 96.0).round().to_int_clamped(-9999, 9999) }

pub fn findings(tab: BrowserTab) -> List<Text> { tab.texts(css(".finding:not(.clear) p")) }

// What the toasts say, oldest first.
pub fn messages(tab: BrowserTab) -> List<Text> {
  tab.texts(css(".toast")).reversed().map(text => text.replace(" ×", ""))
}

pub fn drop_picture(tab: BrowserTab, name: Str, contents: [u8], number: Int) {
  tab.add_file(name, "image/png", contents)
  tab.drop_files(paper(number), [name])
}

// Where each block of a panel starts in a preview or the printout, in tenths of a millimeter down
// from the sheet's top edge.
fn drawn_starts(tab: BrowserTab, place: Str, number: Int) -> List<Int> {
  group = "{place} [data-panel='{number}'] > g"
  List.filled_by(tab.count(css(group)), at => {
    shift = tab.attribute(css("{group}:nth-of-type({at + 1})"), "transform") else panic("no place")
    shift.cut(' ').1?.strip_suffix(")")?.to_int() else panic("it's moved across and down")
  })
}

// Where they start in the printout, once the folded preview is seen to agree.
pub fn starts(tab: BrowserTab, number: Int) -> List<Int> {
  folded = drawn_starts(tab, ".face", number)
  tab.set_printing(true)
  expect drawn_starts(tab, ".printout", number) == folded
  tab.set_printing(false)
  folded
}

// The browser lays out the editor's panels, so those have to be measured. This is for A4.
pub fn expect_in_editor(tab: BrowserTab, number: Int, wanted: [Int]) {
  panel = tab.bounding_box(paper(number))
  boxes = tab.bounding_boxes(css("[data-paper='{number}'] .block"))
  expect boxes.size == wanted.size
  for at, box in boxes {
    expect ((box.y - panel.y) / panel.height * 2100.0 - F64(wanted[at])).abs() <= 2.0
  }
}

pub fn expect_everywhere(tab: BrowserTab, number: Int, wanted: [Int]) {
  expect starts(tab, number) == wanted
  expect_in_editor(tab, number, wanted)
  tab.click("Flat sheet")
  expect drawn_starts(tab, ".sides", number) == wanted
  tab.click("Folded")
}
