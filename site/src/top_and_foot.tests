// The two switches that move a panel's blocks. Heights are in tenths of a millimeter, down from the
// sheet's top edge.
import json
import test_tabs { BrowserTab, css, open_tab, wait }
import ./helpers {
  block, blocks_on, choose_new, choose_picture, expect_everywhere, expect_in_editor, findings,
  messages, open_file, paper, printed_pictures, save_unheard, showing, starts,
}
import ./rules/blocks { Block, Kind }
import ./rules/flyer { Flyer }
import ./rules/layout
import ./rules/helpers as rule_helpers { at_foot, lines, photo, png, roll }

with test_tabs

const top = "Start panels at the top"
const foot = "Keep at the foot"
const coupon = Kind.coupon.example()

test "every panel but the cover starts at the top, and one Undo puts them back" {
  set_time_limit(120s)
  tab = showing(roll([[lines(5)], [lines(5)], [], [lines(10)]]))
  expect [1, 2, 4].map(number => starts(tab, number)) == [[900], [900], [750]]
  tab.click(top)
  expect tab.is_checked(top)
  for (number, start) in [(1, 900), (2, 85), (4, 85)] { expect_everywhere(tab, number, [start]) }
  tab.click("Undo")
  expect not tab.is_checked(top) and tab.is_disabled("Undo")
  for (number, start) in [(1, 900), (2, 900), (4, 750)] { expect_everywhere(tab, number, [start]) }
}

test "Ctrl+Z takes back a flick while the switch still has the focus" {
  tab = showing(roll([[], [lines(5)]]))
  tab.click(top)
  tab.press_in(top, "ctrl+z")
  expect not tab.is_checked(top) and starts(tab, 2) == [900]
}

fn flick_coupon(tab: BrowserTab) {
  tab.press_in("Edit 10% off", "enter")
  tab.click(foot)
  tab.click("Done")
}

test "a lone coupon is kept at the foot, whichever panel it's sent to" {
  set_time_limit(120s)
  tab = showing(roll([[], [], [coupon]]))
  expect_everywhere(tab, 3, [838])
  tab.press_in("Edit 10% off", "enter")
  tab.click(foot)
  expect_everywhere(tab, 3, [1592])
  expect tab.attribute(css(".printout .cut-line"), "height") == "423"
  tab.type("Panel", "4. Inside middle")
  expect tab.is_checked(foot)
  expect_everywhere(tab, 4, [1592])
  tab.click(foot)
  expect_everywhere(tab, 4, [838])
}

test "the note above a coupon moves only for the flyer's switch, and each flick is one step" {
  set_time_limit(120s)
  tab = showing(roll([[], [lines(5), coupon]]))
  expect_everywhere(tab, 2, [628, 1048])
  flick_coupon(tab)
  expect_everywhere(tab, 2, [628, 1592])
  tab.click(top)
  expect_everywhere(tab, 2, [85, 1592])
  flick_coupon(tab)
  expect_everywhere(tab, 2, [85, 505])
  for wanted in [[85, 1592], [628, 1592], [628, 1048]] {
    tab.click("Undo")
    expect starts(tab, 2) == wanted
  }
}

test "on a full panel neither switch moves or shrinks anything" {
  set_time_limit(120s)
  tab = showing(roll([[], [lines(24), coupon]]))
  for switch in [top, foot, top] {
    if switch == top { tab.click(top) } else { flick_coupon(tab) }
    expect_everywhere(tab, 2, [85, 1592])
    expect tab.count(css("[data-paper='2'] text[font-size='50']")) == 25
  }
}

test "a picture on the cover stays at the foot through a new size, a new file and a drawing" {
  set_time_limit(120s)
  tab = showing(Flyer(:roll))
  tab.click("Add picture")
  choose_picture(tab, "shop.png", png(1200, 800))
  expect_everywhere(tab, 1, [774])
  tab.click(foot)
  expect_everywhere(tab, 1, [1463])
  expect printed_pictures(tab, 1) == [(827, 552)]
  tab.click("Medium")
  expect_everywhere(tab, 1, [1647])
  expect printed_pictures(tab, 1) == [(551, 368)]
  choose_picture(tab, "square.png", png(600, 600))
  expect tab.is_checked(foot) and starts(tab, 1) == [2015 - 551]
  tab.click("pizza")
  expect tab.is_checked(foot) and starts(tab, 1) == [2015 - 827]
}

test "every kind of block has the switch, which starts off and is apart from the typing around it" {
  tab = showing(Flyer(:roll))
  for kind in Kind.all {
    tab.press_in("Add {kind.name}", "enter")
    expect not tab.is_checked(foot)
  }

  tab.press_in("Edit About us", "enter")
  tab.type("Heading", "Our story")
  tab.click(foot)
  tab.type("Heading", "Us")
  expect tab.is_checked(foot)
  tab.click("Undo")
  expect tab.is_checked(foot) and tab.value("Heading") == "Our story"
  tab.click("Undo")
  expect not tab.is_checked(foot) and tab.value("Heading") == "Our story"
}

fn both_on() -> Flyer {
  var card = roll([[], [lines(5), at_foot(coupon)]])
  card.starts_at_top = true
  card
}

fn expect_switches(tab: BrowserTab, is_on: Bool) {
  expect starts(tab, 2) == if is_on { [85, 1592] } else { [628, 1048] }
  expect tab.is_checked(top) == is_on
  tab.press_in("Edit 10% off", "enter")
  expect tab.is_checked(foot) == is_on
  tab.click("Done")
}

test "both last through a reload, a fold, Earlier flyers and a file, and follow the paper" {
  set_time_limit(120s)
  tab = showing(roll([[], [lines(5), coupon]]))
  tab.click(top)
  flick_coupon(tab)
  tab.reload()
  expect_switches(tab, true)
  tab.click("Zigzag fold")
  expect_switches(tab, true)

  expect tab.count(css(".at-foot")) == 1
  for template in ["Blank flyer", "Bakery sample", "Florist sample", "Bike shop sample"] {
    choose_new(tab, template)
    expect not tab.is_checked(top) and tab.count(css(".at-foot")) == 0
  }

  choose_new(tab, "Earlier flyers")
  tab.click("10% off (zigzag fold, 2 blocks)")
  expect_switches(tab, true)

  tab.click("Save to a file")
  other = open_tab("/", browser: "laptop")
  other.set_frame_rate(4)
  open_file(other, tab.downloads()[0].text())
  expect_switches(other, true)
  other.type("Paper size", "US Letter")
  expect starts(other, 2) == [85, 1651]
}

test "a flyer or a file from before the switches opens with both off" {
  set_time_limit(120s)
  fields = `"fold":"roll","items":[{"id":1,"panel":1,"block":{"kind":"note","title":"",`
    + `"body":"Line\nLine\nLine\nLine\nLine","detail":"","motif":"shop","size":"large",`
    + `"is_essential":false}},{"id":2,"panel":1,"block":{"kind":"coupon","title":"10% off",`
    + `"body":"your next visit","detail":"HELLO10","motif":"shop","size":"large",`
    + `"is_essential":true}}],"paper":"a4","weight":"office","theme":"crust","next_id":3,`
    + `"arrangements":[]`
  tab = showing(both_on())
  open_file(tab, `{` + fields + `,"pictures":{}}`)
  expect_switches(tab, false)
  tab.store(:local, "flyer", `{` + fields + `}`)
  tab.reload()
  expect_switches(tab, false)
}

test "each tab shows what the other has flicked" {
  set_time_limit(120s)
  (first, second) = (showing(roll([[], [lines(5), coupon]])), open_tab("/"))
  second.set_frame_rate(4)
  first.click(top)
  flick_coupon(second)
  for tab in [first, second] { expect_switches(tab, true) }
}

test "a flick in an out-of-date tab keeps what the other typed, and typing keeps its flicks" {
  set_time_limit(120s)
  tab = showing(roll([[], [lines(5), coupon]]))
  save_unheard(tab, roll([[], [lines(10), coupon]]))
  tab.click(top)
  expect starts(tab, 2) == [85, 805]

  tab.press_in("Edit 10% off", "enter")
  save_unheard(tab, roll([[], [lines(10), Block { ..coupon, detail: "TEA" }]]))
  tab.click(foot)
  expect tab.value("Code") == "TEA" and starts(tab, 2) == [478, 1592]

  save_unheard(tab, roll([[], [lines(10), Block { ..coupon, detail: "TEA" }]]))
  tab.type("Deal", "20% off")
  expect tab.value("Deal") == "20% off" and not tab.is_checked(foot) and messages(tab) == []
}

test "the editor shows each block where it's printed, whichever ones are kept at the foot" {
  set_time_limit(120s)
  (note, cake) = (lines(3), blocks.picture(:cake))
  panels: List<List<Block>> = [
    [note, photo(1200, 800), note],
    [note, note, coupon],
    [cake, coupon],
    [lines(10), lines(10), lines(9)],
    [lines(33)],
    List.filled(20, note),
  ]

  tab = showing(Flyer(:roll))
  for choice in 0..16 {
    // Three bits say which of every three blocks are kept, and the fourth is the flyer's switch.
    var card = roll(panels.map(contents => List.filled_by(contents.size, at => {
      Block { ..contents[at], is_kept_at_foot: (choice >> (at % 3)) & 1 == 1 }
    })))

    card.starts_at_top = choice >= 8
    tab.store(:local, "flyer", json.encode(card))
    all = layout.lay_out(card)
    for panel in 0..6 {
      expect_in_editor(tab, panel + 1, all.filter(it => it.panel == panel).map(it => it.frame.y))
    }
  }
}

fn drag(tab: BrowserTab, name: Str, number: Int, share_down: F64) {
  panel = tab.bounding_box(paper(number))
  tab.hover(block(name))
  tab.pointer_down()
  tab.point_at(paper(number), panel.width / 2.0, panel.height * share_down)
  wait(1s)
  tab.pointer_up()
  wait(1s)
}

test "a coupon is dragged from one foot to another, and a block is dropped in the room above it" {
  set_time_limit(120s)
  var card = roll([[], [lines(5)], [at_foot(coupon)], [Block(:note, "Pizza")]])
  card.starts_at_top = true
  tab = showing(card)
  drag(tab, "10% off", 2, 0.5)
  expect_everywhere(tab, 2, [85, 1592])
  drag(tab, "Pizza", 2, 0.5)
  expect blocks_on(tab, 2) == ["Note", "Pizza", "10% off"]
  expect_everywhere(tab, 2, [85, 505, 1592])
  tab.drag("Add contact", paper(2))
  expect blocks_on(tab, 2) == ["Note", "Pizza", "Find us", "10% off"]
}

test "the coupon's warning goes by where the switches have put each block" {
  set_time_limit(120s)
  tab = showing(roll([[], [], [coupon], [], [Block(:hours, "Open daily")]]))
  expect findings(tab).size == 1
  flick_coupon(tab)
  expect findings(tab) == []
  tab.press_in("Edit Open daily", "enter")
  tab.click(foot)
  expect findings(tab)
    == ["Cutting out “10% off” cuts into “Open daily” on panel 5, where it says “Open daily”"]
  tab.click("Move the coupon")
  expect findings(tab) == [] and starts(tab, 2) == [1592]
}
