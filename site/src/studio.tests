import json
import test_tabs { BrowserTab, css, open_tab }
import ./helpers { all_blocks, blocks_on, send }
import ./rules/blocks { Block, picture }
import ./rules/flyer { Flyer }

with test_tabs

fn chosen_fold(tab: BrowserTab) -> Text { tab.name_of(css(".fold-picker [aria-pressed=true]")) }

test "a reload keeps the flyer, and its arrangement for another fold" {
  tab = open_tab("/")
  send(tab, "Country loaf", "2. Inside left")
  tab.click("Gate fold")
  tab.reload()
  expect chosen_fold(tab) == "Gate fold"
  tab.click("Roll fold")
  expect blocks_on(tab, 2) == ["Hello, neighbor", "Picture: croissant", "Country loaf"]
}

test "a burst of typing is one step to undo, and choosing the same fold is none" {
  tab = open_tab("/")
  tab.click("Roll fold")
  tab.press_in("Edit Find us", "enter")
  tab.type("Heading", "Visit")
  tab.click("Half fold")
  tab.click("Undo")
  expect chosen_fold(tab) == "Roll fold" and tab.value("Heading") == "Visit"
  tab.click("Undo")
  expect tab.value("Heading") == "Find us" and tab.is_disabled("Undo")
  tab.click("Redo")
  expect tab.value("Heading") == "Visit"
}

test "Delete removes the selected block, but not from inside a field" {
  tab = open_tab("/")
  tab.press_in("Edit Find us", "enter")
  tab.press_in("Heading", "delete")
  expect blocks_on(tab, 6).size == 2
  tab.press_in("Done", "delete")
  expect blocks_on(tab, 6) == ["Opening hours"]
  tab.press("ctrl+z")
  expect blocks_on(tab, 6).size == 2
}

test "two tabs share one flyer, and neither can undo the other's work" {
  (first, second) = (open_tab("/"), open_tab("/"))
  first.press_in("Edit Find us", "enter")
  first.type("Heading", "Visit")
  second.press_in("Edit Visit", "enter")
  second.click("Remove")
  expect blocks_on(first, 6) == ["Opening hours"]
  expect first.is_disabled("Undo") and first.is_visible("Paper and colors")
}

// A tab that the browser has frozen doesn't hear of what another one saves.
fn save_unheard(tab: BrowserTab, card: Flyer) {
  tab.store(:local, "flyer", json.encode(card), is_heard: false)
}

test "changing one field keeps what another tab wrote in the block's others" {
  var card = Flyer(:half)
  id = card.append(Block(:offer, "Rye", detail: "$6"), 1)
  tab = open_tab("/")
  tab.store(:local, "flyer", json.encode(card))
  tab.press_in("Edit Rye", "enter")

  card.rewrite(id, Block(:offer, "Rye", detail: "$7"))
  save_unheard(tab, card)
  tab.type("Name", "Dark rye")
  expect tab.texts(css("[data-paper='2'] .block text")) == ["Dark rye", "$7"]
}

test "a coupon is moved to a place that's safe in the flyer as another tab left it" {
  var card = Flyer(:half)
  card.append(Block(:coupon, "Free tea"), 2)
  card.append(picture(:cake), 2)
  card.append(Block(:hours, "Open daily"), 3)
  below = card.append(picture(:cake), 3)
  tab = open_tab("/")
  tab.store(:local, "flyer", json.encode(card))

  // Until this change, the foot of the coupon's own panel was safe.
  card.rewrite(below, Block(:contact, body: "line\n".repeat(27)))
  save_unheard(tab, card)
  tab.click("Move the coupon")
  expect blocks_on(tab, 2) == ["Free tea"]
  expect tab.is_visible("No coupon cuts through essential text.")
}

const changed_elsewhere = "The flyer was changed in another tab"

fn is_told(tab: BrowserTab) -> Bool { tab.count(css(".toast"), showing: changed_elsewhere) > 0 }

fn showing(card: Flyer) -> BrowserTab {
  tab = open_tab("/")
  tab.set_frame_rate(4)
  tab.store(:local, "flyer", json.encode(card))
  tab
}

fn two_loaves() -> Flyer {
  var card = Flyer(:half)
  card.append(Block(:offer, "Rye"), 1)
  card.append(Block(:offer, "Spelt"), 2)
  card
}

test "Remove takes nothing from a flyer that has replaced the one on show" {
  var card = Flyer(:gate)
  card.append(Block(:note, "First"), 1)
  tab = showing(card)
  tab.press_in("Edit First", "enter")
  save_unheard(tab, two_loaves())
  tab.click("Remove")
  expect blocks_on(tab, 2) == ["Rye"] and blocks_on(tab, 3) == ["Spelt"]
  expect chosen_fold(tab) == "Half fold" and is_told(tab)
  expect tab.is_visible("Paper and colors")
}

test "a click in the tray finds room in a flyer that has replaced the one on show" {
  var card = Flyer(:gate)
  for panel in 0..7 { card.append(Block(:note, "Note"), panel) }
  tab = showing(card)
  save_unheard(tab, two_loaves())
  tab.click("Add note")
  expect chosen_fold(tab) == "Half fold" and all_blocks(tab) == ["About us", "Rye", "Spelt"]
}

test "saved text that puts a block on a missing panel isn't loaded" {
  tab = open_tab("/")
  tab.click("Gate fold")
  saved = tab.stored(:local, "flyer") else panic("nothing was saved")
  tab.store(:local, "flyer", saved.replace(`"gate"`, `"half"`))
  tab.reload()
  expect chosen_fold(tab) == "Roll fold" and all_blocks(tab).size == 16
}

test "the page goes on working when the browser can't save" {
  tab = open_tab("/")
  tab.set_storage_full(true)
  tab.click("Gate fold")
  tab.click("Fern")
  expect chosen_fold(tab) == "Gate fold"
}
