import codec
import json
import test_tabs { BrowserTab, css, open_tab }
import ../helpers {
  all_blocks, blocks_on, choose_new, drop_picture, findings, messages, open_file, printed_pictures,
  showing,
}
import ../rules/flyer { Flyer }
import ../rules/helpers as rule_helpers { named, png }

with test_tabs

test "a blank flyer keeps the paper, and can be undone" {
  tab = open_tab("/")
  tab.type("Paper size", "US Legal")
  choose_new(tab, "Blank flyer")
  expect all_blocks(tab) == [] and tab.count(css(".vacant")) == 6
  expect tab.value("Paper size") == "legal"
  tab.click("Undo")
  expect all_blocks(tab).size == 16
}

test "a saved file opens in another browser" {
  tab = open_tab("/")
  choose_new(tab, "Florist sample")
  tab.click("Save to a file")
  other = open_tab("/", browser: "laptop")
  open_file(other, tab.downloads()[0].text())
  expect blocks_on(other, 8) == ["Open", "Visit"] and all_blocks(other) == all_blocks(tab)
}

test "any other file is refused, and changes nothing" {
  tab = open_tab("/")
  open_file(tab, `{"soup": 4}`)
  expect tab.has_text(css(".toast"), "That file isn't a flyer from this page.")
  expect all_blocks(tab).size == 16 and tab.is_disabled("Undo")
}

test "a flyer that a sample replaced can be had back after a reload" {
  tab = open_tab("/")
  tab.press_in("Edit Early Bird Bakery", "enter")
  tab.type("Name", "Rosa's Bread")
  choose_new(tab, "Florist sample")
  tab.reload()
  choose_new(tab, "Earlier flyers")
  tab.click("Rosa's Bread (roll fold, 16 blocks)")
  expect blocks_on(tab, 1) == ["Picture: wheat", "Rosa's Bread"]
}

fn bring_back(tab: BrowserTab, number: Int) {
  choose_new(tab, "Earlier flyers")
  tab.click("Shop {number} (half fold, 1 block)")
}

type Step = blank | sample | file | earlier | undo | reload | other_tab

test "however a flyer is replaced, and whatever comes after, it can be had back" {
  set_time_limit(120s)
  replacing = each(Step.blank, Step.sample, Step.file, Step.earlier)
  steps = [Step.file, replacing, each(Step.undo, Step.reload, Step.other_tab)]
  tab = showing(named("Shop 0"))

  // These are the numbers of the shops whose flyers were on the page when another took their place.
  var replaced = List<Int>()
  for at, step in steps {
    shown = all_blocks(tab).first()?.strip_prefix("Shop ")?.to_int()
    match step {
      :blank => choose_new(tab, "Blank flyer")
      :sample => choose_new(tab, "Bike shop sample")
      :file => open_file(tab, json.encode(named("Shop {at + 1}")))
      :earlier => bring_back(tab, replaced.first() else continue)
      :undo => tab.press("ctrl+z")
      :reload => tab.reload()
      :other_tab => tab.store(:local, "flyer", json.encode(named("Shop {at + 1}")))
    }

    is_replacing = step is :blank | :sample | :file | :earlier
    if is_replacing and shown is some(number) { replaced.push(number) }
  }

  tab.reload()
  for number in replaced {
    bring_back(tab, number)
    expect all_blocks(tab) == ["Shop {number}"]
  }
}

test "going back and forth between two flyers lists each just once" {
  tab = showing(named("Shop 1"))
  open_file(tab, json.encode(named("Shop 2")))
  for number in [1, 2, 1] { bring_back(tab, number) }
  choose_new(tab, "Earlier flyers")
  expect tab.texts(css("[role=menuitem]")).filter(label => label.contains(" fold, "))
    == ["Shop 2 (half fold, 1 block)", "Shop 1 (half fold, 1 block)"]
}

test "looking through the samples adds nothing to the earlier flyers" {
  tab = showing(named("Shop 1"))
  for choice in ["Bakery sample", "Blank flyer", "Florist sample", "Bike shop sample"] {
    choose_new(tab, choice)
  }

  choose_new(tab, "Earlier flyers")
  expect tab.texts(css("[role=menuitem]")).filter(label => label.contains(" fold, "))
    == ["Shop 1 (half fold, 1 block)"]
}

const red = png(600, 400)
const blue = png(600, 400, color: [20, 40, 200])

fn with_two_logos() -> BrowserTab {
  tab = showing(Flyer(:roll))
  drop_picture(tab, "logo.png", red, 1)
  tab.click("Edit logo.png")
  tab.click("Medium")
  drop_picture(tab, "logo.png", blue, 2)
  tab
}

fn shows(tab: BrowserTab, number: Int, picture: [u8]) -> Bool {
  tab.attribute(css("[data-paper='{number}'] image"), "href")
    == "data:image/png;base64,{codec.base64(picture)}"
}

fn expect_two_logos(tab: BrowserTab) {
  expect shows(tab, 1, red) and printed_pictures(tab, 1) == [(551, 368)]
  expect shows(tab, 2, blue) and printed_pictures(tab, 2) == [(827, 552)]
  expect findings(tab) == []
}

fn saved_file(tab: BrowserTab) -> Text {
  tab.click("Save to a file")
  expect tab.downloads().size == 1
  tab.downloads()[0].text()
}

test "two pictures with one name last through Earlier flyers, a file and Undo" {
  set_time_limit(120s)
  tab = with_two_logos()
  text = saved_file(tab)
  choose_new(tab, "Blank flyer")
  tab.reload()
  choose_new(tab, "Earlier flyers")
  tab.click("Untitled (roll fold, 2 blocks)")
  expect_two_logos(tab)

  other = open_tab("/", browser: "laptop")
  open_file(other, text)
  other.reload()
  expect_two_logos(other)
  other.click(css("[data-paper='1'] .block"))
  other.click("Remove")
  expect blocks_on(other, 1) == []
  other.click("Undo")
  expect_two_logos(other)
}

test "a file is refused if there's no room for its pictures" {
  set_time_limit(120s)
  other = open_tab("/", browser: "laptop")
  other.set_storage_full(true)
  open_file(other, saved_file(with_two_logos()))
  expect messages(other)
    == ["That flyer wasn't opened, because the browser has no room to keep its pictures."]
  expect all_blocks(other).size == 16 and other.is_disabled("Undo")
}

test "a file's damaged picture is missing, and can't take the place of one that's stored" {
  set_time_limit(120s)
  tab = with_two_logos()
  damage = each(codec.base64(blue), codec.base64(red[..9000]), "https://example.com/logo.png")
  text = saved_file(tab).replace(codec.base64(red), damage)
  other = open_tab("/", browser: "laptop")
  open_file(other, text)
  expect findings(other)
    == ["“logo.png” on panel 1 is missing or damaged, so it prints blank. Choose its file again."]
  expect printed_pictures(other, 1) == [] and shows(other, 2, blue)

  open_file(tab, text)
  tab.reload()
  expect_two_logos(tab)
}
