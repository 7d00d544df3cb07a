import test_tabs { css, open_tab }
import ../helpers { all_blocks, blocks_on }

with test_tabs

test "a blank flyer keeps the paper, and can be undone" {
  tab = open_tab("/")
  tab.type("Paper size", "US Legal")
  tab.click("New")
  tab.click("Blank flyer")
  expect all_blocks(tab) == [] and tab.count(css(".vacant")) == 6
  expect tab.value("Paper size") == "legal"
  tab.click("Undo")
  expect all_blocks(tab).size == 16
}

test "a saved file opens in another browser" {
  tab = open_tab("/")
  tab.click("New")
  tab.click("Florist sample")
  tab.click("Save to a file")
  other = open_tab("/", browser: "laptop")
  other.add_file("flyer.json", "application/json", tab.downloads()[0].body)
  other.type(css("input[type=file]"), "flyer.json")
  expect blocks_on(other, 8) == ["Open", "Visit"] and all_blocks(other) == all_blocks(tab)
}

test "any other file is refused, and changes nothing" {
  tab = open_tab("/")
  tab.add_file("menu.json", "application/json", `{"soup": 4}`.bytes)
  tab.type(css("input[type=file]"), "menu.json")
  expect tab.has_text(css(".toast"), "That file isn't a flyer from this page.")
  expect all_blocks(tab).size == 16 and tab.is_disabled("Undo")
}

test "a flyer that a sample replaced can be had back after a reload" {
  tab = open_tab("/")
  tab.press_in("Edit Early Bird Bakery", "enter")
  tab.type("Name", "Rosa's Bread")
  tab.click("New")
  tab.click("Florist sample")
  tab.reload()
  tab.click("New")
  tab.click("Earlier flyers")
  tab.click("Rosa's Bread (roll fold, 16 blocks)")
  expect blocks_on(tab, 1) == ["Picture: wheat", "Rosa's Bread"]
}
