import test_tabs { BrowserTab, css }

pub fn paper(number: Int) -> Text { css("[data-paper='{number}']") }
pub fn block(name: Str) -> Text { css(".paper [data-block='{name}']") }

// The names of the blocks on the panel that has this number on the page.
pub fn blocks_on(tab: BrowserTab, number: Int) -> List<Text> {
  tab.texts(css("[data-paper='{number}'] .block .sr-only"))
}

pub fn all_blocks(tab: BrowserTab) -> List<Text> { tab.texts(css(".paper .block .sr-only")) }

// `panel` is its number and its name, as in "6. Back".
pub fn send(tab: BrowserTab, name: Str, panel: Str) {
  tab.press_in("Edit {name}", "enter")
  tab.type("Panel", panel)
  tab.click("Done")
}
