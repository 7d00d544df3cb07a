// The page fits any screen from 320 pixels up. Controls are larger on one that's touched.
import json
import test_tabs { BrowserTab, css, open_blank_tab }
import ./rules/blocks { Block, Kind }
import ./rules/flyer { Flyer }
import ./rules/helpers { photo }

with test_tabs

fn open_on(width: Int, is_touched: Bool) -> BrowserTab {
  tab = open_blank_tab()
  if is_touched { tab.add_touch_screen() }
  tab.resize(width, 740)
  tab.visit("/")
  tab.set_frame_rate(4)
  tab
}

fn expect_whole(tab: BrowserTab, width: Int, target: Str) {
  expect not tab.overflows_horizontally(css("html"))
  boxes = tab.bounding_boxes(target)
  expect not boxes.is_empty()
  expect boxes.filter(box => box.x < 0.0 or box.x + box.width > F64(width)) == []
}

test "Print, Done, Remove and each field show whole on a phone" {
  set_time_limit(120s)
  width = each(320, 360, 390)
  tab = open_on(width, true)
  for choice in ["Half fold", "Zigzag fold", "Gate fold", "Roll fold", "Flat sheet"] {
    tab.tap(choice)
    expect_whole(tab, width, "Print…")
  }

  tab.tap("Print…")
  expect_whole(tab, width, css("dialog, dialog button"))
  tab.tap("Cancel")
  tab.tap("Edit Country loaf")
  for control in ["Done", "Remove", "Name", "Description", "Price", "Panel"] {
    expect_whole(tab, width, control)
  }
}

const controls =
  css("button, select, textarea, input:not([type=file]), dialog, [role=menu], .toast, .paper")

// It has every kind of block, a picture of hers, the longest words and several warnings.
fn awkward_flyer() -> Flyer {
  var card = Flyer(:gate)
  card.paper = :legal
  card.append(Block(:headline, "W".repeat(80)), 0)
  for at, kind in Kind.all { card.append(kind.example(), 1 + at) }
  card.append(Kind.coupon.example(), 5)
  card.append(Block(:hours, "Open daily"), 7)
  card.append(photo(600, 400), 0)
  card
}

test "no control runs off any screen of the page, whether it's touched or not" {
  set_time_limit(240s)

  // These are the narrowest, and the first of each of the style sheets' wider layouts.
  (width, is_touched) = (each(320, 705, 993), each(true, false))
  tab = open_on(width, is_touched)
  tab.store(:local, "flyer", json.encode(awkward_flyer()))
  tab.store(:local, "shelf", json.encode(List.filled(39, awkward_flyer())))
  tab.set_storage_full(true)
  expect_whole(tab, width, controls)
  expect not tab.overflows_horizontally(css(".steps, .steps button, .fold-picker"))
  for step in [
    "Print…", "Cancel", "New", "Earlier flyers", css("[role=menuitem]:nth-of-type(39)"),
  ] {
    tab.click(step)
    expect_whole(tab, width, controls)
  }

  tab.click("Cancel")
  tab.set_storage_full(false)
  tab.click(css(".finding:first-of-type button", text: "Move the coupon"))
  for item in awkward_flyer().items {
    tab.press_in(css("#block-{item.id}"), "enter")
    expect_whole(tab, width, controls)
    expect not tab.overflows_horizontally(css("aside, #editor"))
  }

  tab.click("Done")
  tab.click("Flat sheet")
  expect_whole(tab, width, controls)
  expect not tab.overflows_horizontally(css("aside"))
  views = tab.bounding_box(css("[role=tablist]"))
  expect tab.bounding_boxes(css(".flat button")).all(zoom => zoom.x + zoom.width <= views.x)
}
