import json
import test_tabs { BrowserTab, css, open_tab }
import ../helpers {
  blocks_on, choose_picture, drop_picture, findings, messages, paper, printed_pictures, saved_in,
  showing,
}
import ../rules/flyer { Flyer }
import ../rules/helpers as rule_helpers { jpeg, png }

with test_tabs

const essential = "Essential: warn if a coupon cuts it"

// Its form is open, and it's on the cover.
fn with_a_picture(name: Str, contents: [u8]) -> BrowserTab {
  tab = showing(Flyer(:roll))
  tab.click("Add picture")
  choose_picture(tab, name, contents)
  tab
}

test "her picture replaces a drawing in one step, and picking a drawing goes back in another" {
  set_time_limit(120s)
  tab = with_a_picture("shop.png", png(1200, 800))
  expect blocks_on(tab, 1) == ["shop.png"] and printed_pictures(tab, 1) == [(827, 552)]
  expect tab.is_checked(essential) and tab.texts(css("#editor [aria-pressed=true]")) == ["Large"]
  tab.click("shop")
  expect blocks_on(tab, 1) == ["Picture: shop"] and printed_pictures(tab, 1) == []
  expect not tab.is_visible(essential) and not tab.is_visible("Large")
  tab.click("Undo")
  expect printed_pictures(tab, 1) == [(827, 552)]
  tab.click("Undo")
  expect blocks_on(tab, 1) == ["Picture: shop"]
}

test "a phone's photo is upright, and another file in its place keeps the settings" {
  set_time_limit(120s)
  tab = with_a_picture("phone.jpg", jpeg(4000, 3000, orientation: 6))
  expect printed_pictures(tab, 1) == [(827, 1103)]
  tab.click("Medium")
  tab.click(essential)
  choose_picture(tab, "small.jpg", jpeg(800, 400, orientation: 6))
  expect printed_pictures(tab, 1) == [(551, 1102)] and not tab.is_checked(essential)
  tab.click("Large")
  choose_picture(tab, "tall.png", png(500, 2000))
  expect printed_pictures(tab, 1) == [(483, 1930)]
}

test "a refused file says why and changes nothing, and a PNG is taken by any name" {
  set_time_limit(120s)
  tab = with_a_picture("shop.png", png(1200, 800))
  choose_picture(tab, "logo.png", "Dear customer")
  choose_picture(tab, "menu.pdf", "%PDF-1.7")
  choose_picture(tab, "half.png", png(1200, 800)[..60_000])
  expect messages(tab) == [
    "“logo.png” wasn't used, because it isn't a PNG or JPEG picture.",
    "“menu.pdf” wasn't used, because it isn't a PNG or JPEG picture.",
    "“half.png” wasn't used, because it's damaged, or the browser can't read it.",
  ]

  tab.reload()
  tab.click("Edit shop.png")
  choose_picture(tab, "big.jpg", concat([jpeg(8, 8), List.filled(21_000_000, u8(0))]))
  choose_picture(tab, "wide.jpg", jpeg(8000, 6251))
  tab.set_storage_full(true)
  choose_picture(tab, "good.png", png(600, 600))
  expect messages(tab) == [
    "“big.jpg” wasn't used, because it's larger than 20 MB.",
    "“wide.jpg” wasn't used, because it has more than 50 million pixels.",
    "“good.png” wasn't used, because the browser has no room to keep it.",
  ]

  expect blocks_on(tab, 1) == ["shop.png"] and tab.is_disabled("Undo")
  tab.reload()
  expect blocks_on(tab, 1) == ["shop.png"] and printed_pictures(tab, 1) == [(827, 552)]
  tab.set_storage_full(false)
  tab.click("Edit shop.png")
  choose_picture(tab, "logo.jpg", png(600, 600))
  expect blocks_on(tab, 1) == ["logo.jpg"] and printed_pictures(tab, 1) == [(827, 827)]
}

test "a picture is refused if there's room for it, but none to save the flyer" {
  set_time_limit(120s)
  tab = with_a_picture("shop.png", png(1200, 800))
  tab.reload()
  tab.click("Edit shop.png")
  tab.set_storage_full(true)
  choose_picture(tab, "the same shop.png", png(1200, 800))
  expect tab.has_text(css(".toast"), "the browser has no room to keep it")
  expect blocks_on(tab, 1) == ["shop.png"] and tab.is_disabled("Undo")
}

test "it shows in another tab" {
  set_time_limit(120s)
  tab = with_a_picture("shop.png", png(1200, 800))
  other = open_tab("/")
  choose_picture(tab, "logo.png", png(600, 600))
  expect printed_pictures(other, 1) == [(827, 827)] and findings(other) == []
}

test "a dropped picture starts Large, and each size is one step to undo" {
  set_time_limit(120s)
  tab = showing(Flyer(:roll))
  drop_picture(tab, "shop.png", png(1200, 800), 2)
  expect printed_pictures(tab, 2) == [(827, 552)] and findings(tab) == []
  tab.click("Edit shop.png")
  tab.click("Medium")
  expect printed_pictures(tab, 2) == [(551, 368)]
  tab.click("Small")
  expect printed_pictures(tab, 2) == [(276, 184)]
  expect tab.count(css(".printout [transform='translate(85 958)'] image[x='275'][y='0']")) == 1
  for _ in 0..3 { tab.click("Undo") }
  expect blocks_on(tab, 2) == [] and tab.is_disabled("Undo")
  tab.click("Redo")
  expect printed_pictures(tab, 2) == [(827, 552)]
}

test "files that are dropped together go to the panel's end in order, past one that's refused" {
  set_time_limit(120s)
  tab = open_tab("/")
  tab.add_file("a.png", "image/png", png(3000, 300))
  tab.add_file("b.png", "image/png", "Dear customer")
  tab.add_file("c.png", "image/png", png(900, 100))
  tab.drop_files(paper(2), ["a.png", "b.png", "c.png"])
  expect blocks_on(tab, 2) == ["Hello, neighbor", "Picture: croissant", "a.png", "c.png"]
  expect messages(tab) == ["“b.png” wasn't used, because it isn't a PNG or JPEG picture."]
  tab.click("Undo")
  expect blocks_on(tab, 2).last() == "a.png"
}

test "a tab that missed another's save neither drops on a changed panel nor replaces unseen" {
  set_time_limit(120s)
  tab = with_a_picture("shop.png", png(1200, 800))
  saved = saved_in(tab)
  is_drop = each(true, false)
  newer = if is_drop { json.encode(Flyer(:half)) } else { saved.replace("shop.png", "map.png") }
  tab.store(:local, "flyer", newer, is_heard: false)
  if is_drop {
    drop_picture(tab, "logo.png", png(600, 600), 6)
  } else {
    choose_picture(tab, "logo.png", png(600, 600))
  }

  expect tab.stored(:local, "flyer") == newer and tab.has_text(css(".toast"), "in another tab")
}

test "her picture can be dragged to another panel, like any block" {
  set_time_limit(120s)
  tab = showing(Flyer(:roll))
  drop_picture(tab, "shop.png", png(1200, 800), 2)
  tab.drag("Edit shop.png", paper(4))
  expect blocks_on(tab, 4) == ["shop.png"] and printed_pictures(tab, 4) == [(827, 552)]
}
