import codec
import sha256
import test_tabs { BrowserTab, css, open_tab }
import ./helpers {
  choose_new, choose_picture, drop_picture, findings, messages, printed_pictures, showing,
}
import ./rules/flyer { Flyer }
import ./rules/helpers as rule_helpers { png }

with test_tabs

const shop = png(1200, 800)

fn key_for(picture: [u8]) -> Text { key_of(codec.hex(sha256.sha256(picture))) }

fn is_stored(tab: BrowserTab, picture: [u8]) -> Bool {
  tab.stored_file(key_for(picture)) is not none
}

fn with_the_shop() -> BrowserTab {
  tab = showing(Flyer(:roll))
  drop_picture(tab, "shop.png", shop, 2)
  tab
}

test "a picture that's gone or damaged keeps its room, and has a warning until she replaces it" {
  set_time_limit(120s)
  tab = with_the_shop()
  left: List<u8>? = each(none, shop[..9000], png(1200, 800, color: [0, 0, 0]))
  tab.store_file(key_for(shop), left)
  tab.reload()
  warning =
    "“shop.png” on panel 2 is missing or damaged, so it prints blank. Choose its file again."
  expect findings(tab) == [warning] and tab.is_visible("1 warning")
  expect tab.count(css("image")) == 0
  expect tab.attribute(css(".block.missing > svg"), "viewBox") == "0 0 827 552"
  tab.click("Print…")
  expect tab.texts(css(".reminders li")) == [warning]
  tab.click("Print anyway")

  tab.click("Edit shop.png")
  choose_picture(tab, "shop.png", shop)
  expect findings(tab) == [] and printed_pictures(tab, 2) == [(827, 552)]
  tab.reload()
  expect findings(tab) == [] and printed_pictures(tab, 2) == [(827, 552)]
}

test "its warning goes when another tab stores it" {
  set_time_limit(120s)
  tab = with_the_shop()
  tab.store_file(key_for(shop), none)
  tab.reload()
  expect findings(tab).size == 1
  tab.store_file(key_for(shop), shop)
  expect findings(tab) == [] and printed_pictures(tab, 2) == [(827, 552)]
}

test "a visit frees just the pictures that neither the flyer nor an earlier one has" {
  set_time_limit(120s)
  (replaced, current) = (png(600, 600), png(700, 700))
  tab = with_the_shop()
  choose_new(tab, "Blank flyer")
  drop_picture(tab, "old.png", replaced, 1)
  tab.click("Edit old.png")
  choose_picture(tab, "new.png", current)
  expect is_stored(tab, replaced)
  tab.reload()
  expect [shop, replaced, current].map(picture => is_stored(tab, picture)) == [true, false, true]

  tab.store(:local, "shelf", "[]")
  tab.reload()
  expect not is_stored(tab, shop) and is_stored(tab, current)
}

test "nothing is freed while the saved flyer can't be read" {
  set_time_limit(120s)
  tab = with_the_shop()
  tab.store(:local, "flyer", `{"version": 2}`)
  tab.reload()
  expect is_stored(tab, shop)
}

test "Redo brings a picture back for good, though another tab's visit had freed it" {
  set_time_limit(120s)
  tab = with_the_shop()
  tab.click("Undo")
  other = open_tab("/")
  expect not is_stored(other, shop)
  tab.click("Redo")
  expect printed_pictures(other, 2) == [(827, 552)] and findings(other) == []
  tab.reload()
  expect printed_pictures(tab, 2) == [(827, 552)] and findings(tab) == []
}

test "she's told if there's no room to store it again" {
  set_time_limit(120s)
  tab = with_the_shop()
  tab.click("Undo")
  _ = open_tab("/")
  tab.set_storage_full(true)
  tab.click("Redo")
  expect printed_pictures(tab, 2) == [(827, 552)]
  expect messages(tab)
    == ["The browser has no room to keep a picture. Save the flyer to a file before you leave."]
}
