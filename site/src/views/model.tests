import test_tabs { BrowserTab, css, open_tab, wait }

with test_tabs

fn current_step(tab: BrowserTab) -> Text { tab.texts(css(".step[aria-pressed=true]"))[0] }

// Clicking fails in a real browser if something else is in front, so this tests what can be seen.
fn expect_in_view(tab: BrowserTab, step: Str, panels: [Int]) {
  tab.click(step)
  wait(3s)
  var left = 0.0
  for number in panels {
    face = css(".face [data-panel='{number}']")
    expect tab.bounding_box(face).x > left
    left = tab.bounding_box(face).x
    tab.click(face)
  }
}

fn open_with(fold: Str) -> BrowserTab {
  tab = open_tab("/")
  tab.set_frame_rate(4)
  tab.click(fold)
  tab
}

test "a half fold opens in one step" {
  set_time_limit(120s)
  tab = open_with("Half fold")
  expect_in_view(tab, "Pick it up", [1])
  expect_in_view(tab, "Open the cover", [2, 3])
  expect_in_view(tab, "Turn it over", [4, 1])
}

test "a roll fold shows its flap before the rest of the inside" {
  set_time_limit(120s)
  tab = open_with("Roll fold")
  expect_in_view(tab, "Pick it up", [1])
  expect_in_view(tab, "Open the cover", [2, 3])
  expect_in_view(tab, "Lift the flap", [2, 4, 5])
  expect_in_view(tab, "Turn it over", [3, 6, 1])
}

test "a zigzag pulls out to the right" {
  set_time_limit(120s)
  tab = open_with("Zigzag fold")
  expect_in_view(tab, "Pick it up", [1])
  expect_in_view(tab, "Open the cover", [2, 3])
  expect_in_view(tab, "Pull it flat", [2, 3, 4])
  expect_in_view(tab, "Turn it over", [5, 6, 1])
}

test "a gate fold shows its doors before the inside" {
  set_time_limit(120s)
  tab = open_with("Gate fold")
  expect_in_view(tab, "Pick it up", [1])
  expect_in_view(tab, "Open the cover", [2, 3])
  expect_in_view(tab, "Open the doors", [4, 5, 6, 7])
  expect_in_view(tab, "Turn it over", [3, 8, 1, 2])
}

test "a new fold starts closed and opens by itself, even in the middle of a move" {
  tab = open_tab("/")
  tab.click("Turn it over")
  wait(1400ms)
  tab.click("Half fold")
  expect current_step(tab) == "Pick it up"
  wait(3s)
  expect current_step(tab) == "Open the cover"
  tab.click("Watch it open")
  expect current_step(tab) == "Pick it up"
}

test "dragging to the left opens it, until the pointer lets go" {
  tab = open_tab("/")
  tab.click("Pick it up")
  tab.point_at(css(".scene"), 400.0, 100.0)
  tab.pointer_down()
  tab.point_at(css(".scene"), 250.0, 100.0)
  tab.pointer_up()
  tab.point_at(css(".scene"), 20.0, 100.0)
  expect current_step(tab) == "Open the cover"
}
