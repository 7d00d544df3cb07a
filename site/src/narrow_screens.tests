// The page fits any screen from 320 pixels up. Controls are larger on one that's touched.
import test_tabs { BrowserTab, css, open_blank_tab }

with test_tabs

fn open_on(width: Int, is_touched: Bool) -> BrowserTab {
  tab = open_blank_tab()
  if is_touched { tab.add_touch_screen() }
  tab.resize(width, 740)
  tab.visit("/")
  tab.set_frame_rate(4)
  tab
}

fn expect_whole(tab: BrowserTab, width: Int, target: Str) {
  expect not tab.overflows_horizontally(css("html"))
  boxes = tab.bounding_boxes(target)
  expect not boxes.is_empty()
  expect boxes.filter(box => box.x < 0.0 or box.x + box.width > F64(width)) == []
}

test "Print, Done, Remove and each field show whole on a phone" {
  set_time_limit(120s)
  width = each(320, 360, 390)
  tab = open_on(width, true)
  for choice in ["Half fold", "Zigzag fold", "Gate fold", "Roll fold", "Flat sheet"] {
    tab.tap(choice)
    expect_whole(tab, width, "Print…")
  }

  tab.tap("Print…")
  expect_whole(tab, width, css("dialog, dialog button"))
  tab.tap("Cancel")
  tab.tap("Edit Country loaf")
  for control in ["Done", "Remove", "Name", "Description", "Price", "Panel"] {
    expect_whole(tab, width, control)
  }
}
