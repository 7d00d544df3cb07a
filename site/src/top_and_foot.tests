// The two switches that move a panel's blocks. Heights are in tenths of a millimeter, down from the
// sheet's top edge.
import json
import test_tabs { BrowserTab, css, open_tab }
import ./helpers { choose_picture, paper, printed_pictures }
import ./rules/blocks { Block, Kind }
import ./rules/flyer { Flyer }
import ./rules/helpers as rule_helpers { lines, png }

with test_tabs

const top = "Start panels at the top"
const foot = "Keep at the foot"
const coupon = Kind.coupon.example()

fn roll(panels: [List<Block>]) -> Flyer {
  var card = Flyer(:roll)
  for panel, contents in panels {
    for block in contents { card.append(block, panel) }
  }

  card
}

fn showing(card: Flyer) -> BrowserTab {
  tab = open_tab("/")
  tab.set_frame_rate(4)
  tab.store(:local, "flyer", json.encode(card))
  tab
}

// Where each block of a panel starts in a preview or the printout.
fn drawn_starts(tab: BrowserTab, place: Str, number: Int) -> List<Int> {
  group = "{place} [data-panel='{number}'] > g"
  List.filled_by(tab.count(css(group)), at => {
    shift = tab.attribute(css("{group}:nth-of-type({at + 1})"), "transform") else panic("no place")
    shift.cut(' ').1?.strip_suffix(")")?.to_int() else panic("it's moved across and down")
  })
}

// Where they start in the printout, once the folded preview is seen to agree.
fn starts(tab: BrowserTab, number: Int) -> List<Int> {
  folded = drawn_starts(tab, ".face", number)
  tab.set_printing(true)
  expect drawn_starts(tab, ".printout", number) == folded
  tab.set_printing(false)
  folded
}

// The browser lays out the editor's panels, so those have to be measured. This is for A4.
fn expect_in_editor(tab: BrowserTab, number: Int, wanted: [Int]) {
  panel = tab.bounding_box(paper(number))
  boxes = tab.bounding_boxes(css("[data-paper='{number}'] .block"))
  expect boxes.size == wanted.size
  for at, box in boxes {
    expect ((box.y - panel.y) / panel.height * 2100.0 - F64(wanted[at])).abs() <= 2.0
  }
}

fn expect_everywhere(tab: BrowserTab, number: Int, wanted: [Int]) {
  expect starts(tab, number) == wanted
  expect_in_editor(tab, number, wanted)
  tab.click("Flat sheet")
  expect drawn_starts(tab, ".sides", number) == wanted
  tab.click("Folded")
}

test "every panel but the cover starts at the top, and one Undo puts them back" {
  set_time_limit(120s)
  tab = showing(roll([[lines(5)], [lines(5)], [], [lines(10)]]))
  expect [1, 2, 4].map(number => starts(tab, number)) == [[900], [900], [750]]
  tab.click(top)
  expect tab.is_checked(top)
  for (number, start) in [(1, 900), (2, 85), (4, 85)] { expect_everywhere(tab, number, [start]) }
  tab.click("Undo")
  expect not tab.is_checked(top) and tab.is_disabled("Undo")
  for (number, start) in [(1, 900), (2, 900), (4, 750)] { expect_everywhere(tab, number, [start]) }
}

test "Ctrl+Z takes back a flick while the switch still has the focus" {
  tab = showing(roll([[], [lines(5)]]))
  tab.click(top)
  tab.press_in(top, "ctrl+z")
  expect not tab.is_checked(top) and starts(tab, 2) == [900]
}

fn flick_coupon(tab: BrowserTab) {
  tab.press_in("Edit 10% off", "enter")
  tab.click(foot)
  tab.click("Done")
}

test "a lone coupon is kept at the foot, whichever panel it's sent to" {
  set_time_limit(120s)
  tab = showing(roll([[], [], [coupon]]))
  expect_everywhere(tab, 3, [838])
  tab.press_in("Edit 10% off", "enter")
  tab.click(foot)
  expect_everywhere(tab, 3, [1592])
  expect tab.attribute(css(".printout .cut-line"), "height") == "423"
  tab.type("Panel", "4. Inside middle")
  expect tab.is_checked(foot)
  expect_everywhere(tab, 4, [1592])
  tab.click(foot)
  expect_everywhere(tab, 4, [838])
}

test "the note above a coupon moves only for the flyer's switch, and each flick is one step" {
  set_time_limit(120s)
  tab = showing(roll([[], [lines(5), coupon]]))
  expect_everywhere(tab, 2, [628, 1048])
  flick_coupon(tab)
  expect_everywhere(tab, 2, [628, 1592])
  tab.click(top)
  expect_everywhere(tab, 2, [85, 1592])
  flick_coupon(tab)
  expect_everywhere(tab, 2, [85, 505])
  for wanted in [[85, 1592], [628, 1592], [628, 1048]] {
    tab.click("Undo")
    expect starts(tab, 2) == wanted
  }
}

test "on a full panel neither switch moves or shrinks anything" {
  set_time_limit(120s)
  tab = showing(roll([[], [lines(24), coupon]]))
  for switch in [top, foot, top] {
    if switch == top { tab.click(top) } else { flick_coupon(tab) }
    expect_everywhere(tab, 2, [85, 1592])
    expect tab.count(css("[data-paper='2'] text[font-size='50']")) == 25
  }
}

test "a picture on the cover stays at the foot through a new size, a new file and a drawing" {
  set_time_limit(120s)
  tab = showing(Flyer(:roll))
  tab.click("Add picture")
  choose_picture(tab, "shop.png", png(1200, 800))
  expect_everywhere(tab, 1, [774])
  tab.click(foot)
  expect_everywhere(tab, 1, [1463])
  expect printed_pictures(tab, 1) == [(827, 552)]
  tab.click("Medium")
  expect_everywhere(tab, 1, [1647])
  expect printed_pictures(tab, 1) == [(551, 368)]
  choose_picture(tab, "square.png", png(600, 600))
  expect tab.is_checked(foot) and starts(tab, 1) == [2015 - 551]
  tab.click("pizza")
  expect tab.is_checked(foot) and starts(tab, 1) == [2015 - 827]
}

test "every kind of block has the switch, which starts off and is apart from the typing around it" {
  tab = showing(Flyer(:roll))
  for kind in Kind.all {
    tab.press_in("Add {kind.name}", "enter")
    expect not tab.is_checked(foot)
  }

  tab.press_in("Edit About us", "enter")
  tab.type("Heading", "Our story")
  tab.click(foot)
  tab.type("Heading", "Us")
  expect tab.is_checked(foot)
  tab.click("Undo")
  expect tab.is_checked(foot) and tab.value("Heading") == "Our story"
  tab.click("Undo")
  expect not tab.is_checked(foot) and tab.value("Heading") == "Our story"
}
