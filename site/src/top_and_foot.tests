// The two switches that move a panel's blocks. Heights are in tenths of a millimeter, down from the
// sheet's top edge.
import json
import test_tabs { BrowserTab, css, open_tab }
import ./helpers { paper }
import ./rules/blocks { Block }
import ./rules/flyer { Flyer }
import ./rules/helpers as rule_helpers { lines }

with test_tabs

const top = "Start panels at the top"

fn roll(panels: [List<Block>]) -> Flyer {
  var card = Flyer(:roll)
  for panel, contents in panels {
    for block in contents { card.append(block, panel) }
  }

  card
}

fn showing(card: Flyer) -> BrowserTab {
  tab = open_tab("/")
  tab.set_frame_rate(4)
  tab.store(:local, "flyer", json.encode(card))
  tab
}

// Where each block of a panel starts in a preview or the printout.
fn drawn_starts(tab: BrowserTab, place: Str, number: Int) -> List<Int> {
  group = "{place} [data-panel='{number}'] > g"
  List.filled_by(tab.count(css(group)), at => {
    shift = tab.attribute(css("{group}:nth-of-type({at + 1})"), "transform") else panic("no place")
    shift.cut(' ').1?.strip_suffix(")")?.to_int() else panic("it's moved across and down")
  })
}

// Where they start in the printout, once the folded preview is seen to agree.
fn starts(tab: BrowserTab, number: Int) -> List<Int> {
  folded = drawn_starts(tab, ".face", number)
  tab.set_printing(true)
  expect drawn_starts(tab, ".printout", number) == folded
  tab.set_printing(false)
  folded
}

// The browser lays out the editor's panels, so those have to be measured. This is for A4.
fn expect_in_editor(tab: BrowserTab, number: Int, wanted: [Int]) {
  panel = tab.bounding_box(paper(number))
  boxes = tab.bounding_boxes(css("[data-paper='{number}'] .block"))
  expect boxes.size == wanted.size
  for at, box in boxes {
    expect ((box.y - panel.y) / panel.height * 2100.0 - F64(wanted[at])).abs() <= 2.0
  }
}

fn expect_everywhere(tab: BrowserTab, number: Int, wanted: [Int]) {
  expect starts(tab, number) == wanted
  expect_in_editor(tab, number, wanted)
  tab.click("Flat sheet")
  expect drawn_starts(tab, ".sides", number) == wanted
  tab.click("Folded")
}

test "every panel but the cover starts at the top, and one Undo puts them back" {
  set_time_limit(120s)
  tab = showing(roll([[lines(5)], [lines(5)], [], [lines(10)]]))
  expect [1, 2, 4].map(number => starts(tab, number)) == [[900], [900], [750]]
  tab.click(top)
  expect tab.is_checked(top)
  for (number, start) in [(1, 900), (2, 85), (4, 85)] { expect_everywhere(tab, number, [start]) }
  tab.click("Undo")
  expect not tab.is_checked(top) and tab.is_disabled("Undo")
  for (number, start) in [(1, 900), (2, 900), (4, 750)] { expect_everywhere(tab, number, [start]) }
}

test "Ctrl+Z takes back a flick while the switch still has the focus" {
  tab = showing(roll([[], [lines(5)]]))
  tab.click(top)
  tab.press_in(top, "ctrl+z")
  expect not tab.is_checked(top) and starts(tab, 2) == [900]
}
