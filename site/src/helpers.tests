import json
import test_tabs { BrowserTab, css }
import ./rules/blocks { Block }
import ./rules/flyer { Flyer }

pub fn paper(number: Int) -> Text { css("[data-paper='{number}']") }
pub fn block(name: Str) -> Text { css(".paper [data-block='{name}']") }

// The names of the blocks on the panel that has this number on the page.
pub fn blocks_on(tab: BrowserTab, number: Int) -> List<Text> {
  tab.texts(css("[data-paper='{number}'] .block .sr-only"))
}

pub fn all_blocks(tab: BrowserTab) -> List<Text> { tab.texts(css(".paper .block .sr-only")) }

// `panel` is its number and its name, as in "6. Back".
pub fn send(tab: BrowserTab, name: Str, panel: Str) {
  tab.press_in("Edit {name}", "enter")
  tab.type("Panel", panel)
  tab.click("Done")
}

// Opens a gate fold whose hours are a tight fit on panel 8, with a new coupon behind them.
pub fn load_deli(tab: BrowserTab) {
  week = "Monday–Friday: 9:00–17:30\nWednesday: 10:00am–5:30pm"
  var deli = Flyer(:gate)
  deli.paper = :letter
  deli.append(blocks.Kind.coupon.example(), 5)
  deli.append(Block(:hours, "Opening hours", body: week), 7)
  tab.store(:local, "flyer", json.encode(deli))
}
