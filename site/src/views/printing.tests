import test_tabs { BrowserTab, css, open_tab }
import ../helpers { load_deli }

with test_tabs

// How far the middle of each match is from the left of the paper, in tenths of a millimeter.
fn middles(tab: BrowserTab, selector: Str) -> List<Int> {
  tab.bounding_boxes(css(".printout {selector}")).map(box => {
    ((box.x + box.width / 2.0) * 254.0 / 96.0).round().to_int_clamped(0, 9999)
  })
}

test "the printout has both sides at their true size, and nothing else" {
  tab = open_tab("/")
  expect not tab.is_visible(css(".printout"))
  tab.set_printing(true)
  expect not tab.is_visible(css("h1")) and tab.count(css(".printout .hole")) == 0
  expect middles(tab, "> svg") == [1485, 1485]
  expect middles(tab, ".outside .cut-line") == [488, 488]
  expect middles(tab, ".inside [data-panel='5']") == [2482]
}

test "it has a mark at each end of each crease, on both sides" {
  tab = open_tab("/")
  for (side, x) in [("outside", 976), ("outside", 1973), ("inside", 997), ("inside", 1994)] {
    expect tab.count(css(".printout .{side} [d='M{x} 0 v90 M{x} 2100 v-90']")) == 1
  }

  expect tab.count(css(".printout .fold-mark")) == 4
}

test "every word is printed, whatever the fold" {
  tab = open_tab("/")
  var printouts = List<List<Text>>()
  for fold in ["Roll", "Half", "Zigzag", "Gate"] {
    tab.click("{fold} fold")
    tab.set_printing(true)
    printed = tab.texts(css(".printout [data-panel] text")).join(" ")
    printouts.push(printed.words().list().map(word => Text(word)).sorted())
    tab.set_printing(false)
  }

  expect printouts[0].has("555-0142") and printouts.all(words => words == printouts[0])
}

test "the panels, the preview, the flat sheet and the printout show the same whole words" {
  lines: List<Text> = [
    "Opening", "hours", "Monday–Friday", "9:00–17:30", "Wednesday", "10:00am–5:30pm",
  ]
  tab = open_tab("/")
  load_deli(tab)
  expect tab.texts(css("[data-paper='8'] .block text")) == lines
  expect tab.texts(css(".face [data-panel='8'] text")) == lines
  tab.click("Flat sheet")
  expect tab.texts(css(".side-outside [data-panel='8'] text")) == lines
  tab.set_printing(true)
  expect tab.texts(css(".printout [data-panel='8'] text")) == lines
}

test "the inside is turned round for a printer that flips on the long edge" {
  tab = open_tab("/")
  tab.click("Print…")
  tab.type("My printer flips the sheet on its", "Long edge")
  tab.click("Print")
  tab.set_printing(true)
  expect middles(tab, ".outside [data-panel='3']") == [488]
  expect middles(tab, ".inside [data-panel='5']") == [488]
}

test "the browser's own Print command prints the flyer, even while the dialog is open" {
  tab = open_tab("/")
  tab.click("Print…")
  tab.set_printing(true)
  expect middles(tab, "> svg") == [1485, 1485]
  expect not tab.is_visible(css("dialog"))
}

test "the dialog says how to fold, and repeats any warning" {
  tab = open_tab("/")
  tab.click("Zigzag fold")
  tab.click("Print…")
  expect tab.texts(css(".advice li"))
    == ["At mark 1, fold the right side underneath.", "At mark 2, fold the left side over the top."]
  expect tab.has_text(css(".reminders"), "“Free coffee” cuts into “Find us” on panel 6")
  expect tab.is_visible("Print anyway")
}
