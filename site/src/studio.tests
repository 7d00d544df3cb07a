import test_tabs { open_tab }
import ./helpers { all_blocks, blocks_on, chosen_fold, saved_in, send }

with test_tabs

test "a reload keeps the flyer, and its arrangement for another fold" {
  tab = open_tab("/")
  send(tab, "Country loaf", "2. Inside left")
  tab.click("Gate fold")
  tab.reload()
  expect chosen_fold(tab) == "Gate fold"
  tab.click("Roll fold")
  expect blocks_on(tab, 2) == ["Hello, neighbor", "Picture: croissant", "Country loaf"]
}

test "saved text that puts a block on a missing panel isn't loaded" {
  tab = open_tab("/")
  tab.click("Gate fold")
  saved = saved_in(tab)
  tab.store(:local, "flyer", saved.replace(`"gate"`, `"half"`))
  tab.reload()
  expect chosen_fold(tab) == "Roll fold" and all_blocks(tab).size == 16
}

test "the page goes on working when the browser can't save" {
  tab = open_tab("/")
  tab.set_storage_full(true)
  tab.click("Gate fold")
  tab.click("Fern")
  expect chosen_fold(tab) == "Gate fold"
}
