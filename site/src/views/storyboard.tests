import test_tabs { css, open_tab, wait }
import ../helpers { all_blocks, block, blocks_on, paper }

with test_tabs

test "the panels are grouped by the step that reveals them" {
  tab = open_tab("/")
  tab.click("Gate fold")
  expect tab.texts(css(".storyboard h3"))
    == ["Pick it up", "Open the cover", "Open the doors", "Turn it over"]
  expect tab.texts(css(".storyboard section:nth-of-type(2) .name"))
    == ["2 Left door", "3 Right door"]
}

test "every block is still there after each change of fold" {
  tab = open_tab("/")
  names = all_blocks(tab)
  expect names.size == 16
  for fold in ["Half", "Gate", "Zigzag", "Half", "Roll"] {
    tab.click("{fold} fold")
    expect all_blocks(tab) == names
    expect blocks_on(tab, 1) == ["Picture: wheat", "Early Bird Bakery"]
  }

  expect blocks_on(tab, 3) == ["Picture: coffee", "Free coffee", "$2 off"]
}

test "a block is dragged to another panel" {
  tab = open_tab("/")
  tab.hover(block("Find us"))
  tab.pointer_down()
  tab.point_at(paper(2), 70.0, 10.0)
  wait(500ms)
  tab.pointer_up()
  expect blocks_on(tab, 2) == ["Find us", "Hello, neighbor", "Picture: croissant"]
  expect blocks_on(tab, 6) == ["Opening hours"]
}

test "Escape abandons a drag" {
  tab = open_tab("/")
  tab.hover(block("Find us"))
  tab.pointer_down()
  tab.point_at(paper(2), 70.0, 10.0)
  tab.press("escape")
  tab.pointer_up()
  expect blocks_on(tab, 6) == ["Opening hours", "Find us"]
}

test "a block is moved by the keys" {
  tab = open_tab("/")
  tab.press_in("Move Find us", "space")
  tab.press("left")
  tab.press("space")
  expect blocks_on(tab, 5) == ["Picture: cake", "Find us", "Cakes to order"]
}

test "a block is shown at the height where it's printed" {
  tab = open_tab("/")
  (panel, shown) = (tab.bounding_box(paper(3)), tab.bounding_box(block("Free coffee")))
  tab.set_printing(true)
  page = tab.bounding_box(css(".printout .outside"))
  printed = tab.bounding_boxes(css(".printout .cut-line"))[0]
  expect ((shown.y - panel.y) / panel.height - (printed.y - page.y) / page.height).abs() < 0.005
  expect (shown.height / panel.height - printed.height / page.height).abs() < 0.005
}
