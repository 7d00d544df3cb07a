import codec
import test_tabs { BrowserTab, css, open_tab }
import ../helpers {
  all_blocks, blocks_on, choose_new, drop_picture, findings, messages, open_file, printed_pictures,
  showing,
}
import ../rules/flyer { Flyer }
import ../rules/helpers as rule_helpers { png }

with test_tabs

test "a blank flyer keeps the paper, and can be undone" {
  tab = open_tab("/")
  tab.type("Paper size", "US Legal")
  choose_new(tab, "Blank flyer")
  expect all_blocks(tab) == [] and tab.count(css(".vacant")) == 6
  expect tab.value("Paper size") == "legal"
  tab.click("Undo")
  expect all_blocks(tab).size == 16
}

test "a saved file opens in another browser" {
  tab = open_tab("/")
  choose_new(tab, "Florist sample")
  tab.click("Save to a file")
  other = open_tab("/", browser: "laptop")
  open_file(other, tab.downloads()[0].text())
  expect blocks_on(other, 8) == ["Open", "Visit"] and all_blocks(other) == all_blocks(tab)
}

test "any other file is refused, and changes nothing" {
  tab = open_tab("/")
  open_file(tab, `{"soup": 4}`)
  expect tab.has_text(css(".toast"), "That file isn't a flyer from this page.")
  expect all_blocks(tab).size == 16 and tab.is_disabled("Undo")
}

const red = png(600, 400)
const blue = png(600, 400, color: [20, 40, 200])

fn with_two_logos() -> BrowserTab {
  tab = showing(Flyer(:roll))
  drop_picture(tab, "logo.png", red, 1)
  tab.click("Edit logo.png")
  tab.click("Medium")
  drop_picture(tab, "logo.png", blue, 2)
  tab
}

fn shows(tab: BrowserTab, number: Int, picture: [u8]) -> Bool {
  tab.attribute(css("[data-paper='{number}'] image"), "href")
    == "data:image/png;base64,{codec.base64(picture)}"
}

fn expect_two_logos(tab: BrowserTab) {
  expect shows(tab, 1, red) and printed_pictures(tab, 1) == [(551, 368)]
  expect shows(tab, 2, blue) and printed_pictures(tab, 2) == [(827, 552)]
  expect findings(tab) == []
}

fn saved_file(tab: BrowserTab) -> Text {
  tab.click("Save to a file")
  expect tab.downloads().size == 1
  tab.downloads()[0].text()
}

test "two pictures with one name last through Earlier flyers, a file and Undo" {
  set_time_limit(120s)
  tab = with_two_logos()
  text = saved_file(tab)
  choose_new(tab, "Blank flyer")
  tab.reload()
  choose_new(tab, "Earlier flyers")
  tab.click("Untitled (roll fold, 2 blocks)")
  expect_two_logos(tab)

  other = open_tab("/", browser: "laptop")
  open_file(other, text)
  other.reload()
  expect_two_logos(other)
  other.click(css("[data-paper='1'] .block"))
  other.click("Remove")
  expect blocks_on(other, 1) == []
  other.click("Undo")
  expect_two_logos(other)
}

test "a file is refused if there's no room for its pictures" {
  set_time_limit(120s)
  other = open_tab("/", browser: "laptop")
  other.set_storage_full(true)
  open_file(other, saved_file(with_two_logos()))
  expect messages(other)
    == ["That flyer wasn't opened, because the browser has no room to keep its pictures."]
  expect all_blocks(other).size == 16 and other.is_disabled("Undo")
}

test "a file's damaged picture is missing, and can't take the place of one that's stored" {
  set_time_limit(120s)
  tab = with_two_logos()
  damage = each(codec.base64(blue), codec.base64(red[..9000]), "https://example.com/logo.png")
  text = saved_file(tab).replace(codec.base64(red), damage)
  other = open_tab("/", browser: "laptop")
  open_file(other, text)
  expect findings(other)
    == ["“logo.png” on panel 1 is missing or damaged, so it prints blank. Choose its file again."]
  expect printed_pictures(other, 1) == [] and shows(other, 2, blue)

  open_file(tab, text)
  tab.reload()
  expect_two_logos(tab)
}
