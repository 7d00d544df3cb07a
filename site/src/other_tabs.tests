import json
import test_tabs { BrowserTab, css, open_tab }
import ./helpers {
  all_blocks, blocks_on, choose_new, chosen_colors, chosen_fold, open_file, paper, save_unheard,
  saved_in, showing,
}
import ./rules/blocks { Block, picture }
import ./rules/flyer { Flyer }

with test_tabs

test "two tabs share one flyer, and neither can undo the other's work" {
  (first, second) = (open_tab("/"), open_tab("/"))
  first.press_in("Edit Find us", "enter")
  first.type("Heading", "Visit")
  second.press_in("Edit Visit", "enter")
  second.click("Remove")
  expect blocks_on(first, 6) == ["Opening hours"]
  expect first.is_disabled("Undo") and first.is_visible("Paper and colors")
}

test "changing one field keeps what another tab wrote in the block's others" {
  var card = Flyer(:half)
  id = card.append(Block(:offer, "Rye", detail: "$6"), 1)
  tab = showing(card)
  tab.press_in("Edit Rye", "enter")

  card.rewrite(id, Block(:offer, "Rye", detail: "$7"))
  save_unheard(tab, card)
  tab.type("Name", "Dark rye")
  expect tab.texts(css("[data-paper='2'] .block text")) == ["Dark rye", "$7"]
}

const changed_elsewhere = "The flyer was changed in another tab"

fn is_told(tab: BrowserTab) -> Bool { tab.count(css(".toast"), showing: changed_elsewhere) > 0 }

test "the keys undo and redo, but Redo leaves alone what another tab has saved" {
  tab = showing(Flyer(:roll))
  tab.click("Fern")
  for (keys, colors) in [("ctrl+z", "Crust"), ("ctrl+shift+z", "Fern"), ("ctrl+z", "Crust")] {
    tab.press(keys)
    expect chosen_colors(tab) == colors
  }

  var card = json.decode<Flyer>(saved_in(tab))
  card.theme = :plum
  save_unheard(tab, card)
  tab.click("Redo")
  expect chosen_colors(tab) == "Plum" and is_told(tab) and saved_in(tab) == json.encode(card)
}

fn two_loaves() -> Flyer {
  var card = Flyer(:half)
  card.append(Block(:offer, "Rye"), 1)
  card.append(Block(:offer, "Spelt"), 2)
  card
}

test "Remove takes nothing from a flyer that has replaced the one on show" {
  var card = Flyer(:gate)
  card.append(Block(:note, "First"), 1)
  tab = showing(card)
  tab.press_in("Edit First", "enter")
  save_unheard(tab, two_loaves())
  tab.click("Remove")
  expect blocks_on(tab, 2) == ["Rye"] and blocks_on(tab, 3) == ["Spelt"]
  expect chosen_fold(tab) == "Half fold" and is_told(tab)
  expect tab.is_visible("Paper and colors")
}

test "a click in the tray finds room in a flyer that has replaced the one on show" {
  var card = Flyer(:gate)
  for panel in 0..7 { card.append(Block(:note, "Note"), panel) }
  tab = showing(card)
  save_unheard(tab, two_loaves())
  tab.click("Add note")
  expect chosen_fold(tab) == "Half fold" and all_blocks(tab) == ["About us", "Rye", "Spelt"]
}

// What a second tab saves if it begins with the same flyer, and takes these steps.
fn elsewhere(tab: BrowserTab, steps: fn(BrowserTab)) -> Flyer {
  other = open_tab("/", browser: "other")
  other.set_frame_rate(4)
  other.store(:local, "flyer", saved_in(tab))
  steps(other)
  saved = json.decode<Flyer>(saved_in(other))
  other.close()
  saved
}

// Its coupon cuts into its hours.
fn tea_room(deal: Str) -> Flyer {
  var card = Flyer(:gate)
  card.append(Block(:coupon, deal), 5)
  card.append(Block(:hours, "Open for {deal}"), 7)
  card
}

// The last two are what a tab would save that still runs an older version of the page.
type Replacement = by_its_twin | by_fewer_panels | by_other_words

fn replacement(tab: BrowserTab, how: Replacement) -> Flyer {
  match how {
    :by_its_twin => elsewhere(tab, other => open_file(other, saved_in(other)))
    :by_fewer_panels => two_loaves()
    :by_other_words => {
      var card = tea_room("Free cake")
      card.append(picture(:cake), 7)
      card
    }
  }
}

type Action =
  | remove
  | delete
  | retitle
  | fill_in
  | switch
  | keep_at_foot
  | send
  | lift
  | drop
  | rescue
  | dismiss
  | undo

// Each is about the tea room's coupon, whose form is open, or about its last panel.
fn take_action(tab: BrowserTab, action: Action) {
  match action {
    :remove => tab.click("Remove")
    :delete => tab.press_in("Done", "delete")
    :retitle => tab.press_in("Deal", "x")
    :fill_in => tab.press_in("Code", "x")
    :switch => tab.click("Essential: warn if a coupon cuts it")
    :keep_at_foot => tab.click("Keep at the foot")
    :send => tab.type("Panel", "8. Back")
    :lift => {
      tab.press_in("Move Free tea", "space")
      tab.press("right")
      tab.press("space")
    }
    :drop => tab.drag("Add note", paper(8))
    :rescue => tab.click("Move the coupon")
    :dismiss => tab.click("It's not essential")
    :undo => tab.click("Undo")
  }
}

fn open_tea_room() -> BrowserTab {
  tab = showing(tea_room("Free tea"))
  tab.click("Fern")
  tab.press_in("Edit Free tea", "enter")
  tab
}

test "whatever she does to a flyer that has been replaced, nothing changes and she's told" {
  set_time_limit(120s)
  (action, how) = (each(Action.all), each(Replacement.all))
  tab = open_tea_room()
  save_unheard(tab, replacement(tab, how))
  saved = saved_in(tab)
  take_action(tab, action)
  expect saved_in(tab) == saved
  expect tab.count(css(".toast")) == 1 and is_told(tab) and tab.count(css("#editor")) == 0
  expect all_blocks(tab) == json.decode<Flyer>(saved).items.map(item => item.block.name())
}

test "but each of those goes ahead if the other tab only chose another paper" {
  set_time_limit(120s)
  action = each(Action.all.filter(it => it != :undo))
  tab = open_tea_room()
  save_unheard(tab, elsewhere(tab, other => other.type("Paper size", "US Letter")))
  saved = saved_in(tab)
  take_action(tab, action)
  expect saved_in(tab) != saved and not is_told(tab)
  expect json.decode<Flyer>(saved_in(tab)).paper == :letter
}

test "a form doesn't turn to another block when it hears that the flyer was replaced" {
  tab = open_tea_room()
  tab.store(:local, "flyer", json.encode(replacement(tab, each(Replacement.all))))
  expect tab.count(css("#editor")) == 0
}

test "nor when that's the first thing that the page hears" {
  tab = showing(tea_room("Free tea"))
  tab.reload()
  tab.press_in("Edit Free tea", "enter")
  tab.store(:local, "flyer", json.encode(two_loaves()))
  expect tab.count(css("#editor")) == 0
}

test "nor when New is undone" {
  tab = open_tea_room()
  choose_new(tab, "Bakery sample")
  tab.press_in("Edit Picture: wheat", "enter")
  tab.click("Undo")
  expect all_blocks(tab).size == 2 and tab.count(css("#editor")) == 0
}

test "a block that was added, undone and added again elsewhere isn't the one that she saw" {
  (tab, other) = (open_tab("/"), open_tab("/", browser: "other"))
  other.press_in("Add note", "enter")
  tab.store(:local, "flyer", saved_in(other))
  tab.press_in("Edit About us", "enter")
  other.click("Undo")
  other.press_in("Add note", "enter")
  tab.store(:local, "flyer", saved_in(other), is_heard: false)
  tab.click("Remove")
  expect saved_in(tab) == saved_in(other) and is_told(tab)
}

test "words that another tab typed aren't written over or removed unseen" {
  tab = open_tea_room()
  reworded = elsewhere(tab, other => {
    other.press_in("Edit Free tea", "enter")
    other.type("Deal", "Free scone")
  })

  save_unheard(tab, reworded)
  take_action(tab, each(Action.retitle, Action.remove))
  expect tab.value("Deal") == "Free scone" and is_told(tab)
}

test "edits to different fields are both kept, after all else that the other tab has done" {
  tab = open_tea_room()
  reworked = elsewhere(tab, other => {
    other.press_in("Edit Free tea", "enter")
    other.type("Code", "TEA")
    other.click("Roll fold")
    other.press_in("Add note", "enter")
  })

  save_unheard(tab, reworked)
  tab.type("Deal", "Free scone")
  expect tab.value("Deal") == "Free scone" and tab.value("Code") == "TEA" and not is_told(tab)
}

test "a form stays open while it hears of edits to its block" {
  (first, second) = (open_tab("/"), open_tab("/"))
  for tab in [first, second] { tab.press_in("Edit Find us", "enter") }
  second.type("Heading", "Visit")
  second.click("Gate fold")
  expect first.value("Heading") == "Visit" and not is_told(first)
}
