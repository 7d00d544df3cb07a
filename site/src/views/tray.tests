import test_tabs { BrowserTab, css, open_tab }
import ../helpers { all_blocks, blocks_on, paper }

with test_tabs

fn carry(tab: BrowserTab, button: Str, panel: Int, y: F64) {
  tab.hover(button)
  tab.pointer_down()
  tab.point_at(paper(panel), 70.0, y)
}

test "a new block lands between the two that it's dropped between, ready to edit" {
  tab = open_tab("/")
  carry(tab, "Add coupon", 6, 170.0)
  expect tab.attribute(css(".aimed"), "data-paper") == "6"
  tab.pointer_up()
  expect blocks_on(tab, 6) == ["Opening hours", "10% off", "Find us"]
  expect all_blocks(tab).size == 17 and tab.value("Code") == "HELLO10"
}

test "a drag that misses, comes back or is escaped adds nothing" {
  tab = open_tab("/")
  carry(tab, "Add offer", 2, -200.0)
  tab.pointer_up()
  carry(tab, "Add offer", 2, 50.0)
  tab.point_at("Add offer", 10.0, 10.0)
  tab.pointer_up()
  carry(tab, "Add offer", 2, 50.0)
  tab.press("escape")
  tab.pointer_up()
  expect all_blocks(tab).size == 16 and tab.count(css(".carried, .aimed")) == 0
}

test "a finger drags one too, unless it's interrupted" {
  tab = open_tab("/")
  tab.finger_down("Add note", 10.0, 10.0)
  tab.finger_move(paper(6), 70.0, 10.0)
  tab.cancel_touch()
  tab.finger_down("Add offer", 10.0, 10.0)
  tab.finger_move(paper(6), 70.0, 10.0)
  tab.finger_up()
  expect blocks_on(tab, 6) == ["New offer", "Opening hours", "Find us"]
}

test "a click adds a block to the panel that has the most room" {
  tab = open_tab("/")
  tab.click("Add offer")
  expect blocks_on(tab, 5) == ["Picture: cake", "Cakes to order", "New offer"]
}
