import test_tabs { BrowserTab, css, open_tab, wait }
import ../helpers { blocks_on }

with test_tabs

test "what's typed appears on the flyer" {
  tab = open_tab("/")
  tab.click("Edit Free coffee")
  tab.type("Deal", "Free tea")
  tab.type("Conditions", "on Sundays")
  tab.type("Code", "TEA")
  expect tab.texts(css(".face [data-panel='3'] text"))[..3] == ["Free tea", "on Sundays", "TEA"]
  tab.click("Edit Country loaf")
  expect tab.value("Price") == "$6"
}

test "a block with no words can still be found" {
  tab = open_tab("/")
  tab.click("Edit Opening offers")
  tab.type("Heading", "")
  tab.click("Done")
  tab.click("Edit Note")
  expect tab.value("Heading") == ""
}

test "a block is sent to the foot of another panel, and then removed" {
  tab = open_tab("/")
  tab.click("Edit Picture: cake")
  tab.click("pizza")
  tab.type("Panel", "6. Back")
  expect blocks_on(tab, 6) == ["Opening hours", "Find us", "Picture: pizza"]
  tab.click("Remove")
  expect blocks_on(tab, 6) == ["Opening hours", "Find us"]
  expect tab.is_visible("Paper and colors")
}

test "the preview turns to the selected block, and the form follows it into a new fold" {
  tab = open_tab("/")
  tab.click("Edit Find us")
  wait(3s)
  expect tab.texts(css(".step[aria-pressed=true]")) == ["Turn it over"]
  tab.click("Gate fold")
  expect tab.value("Panel") == "7"
  tab.click("Half fold")
  expect tab.value("Panel") == "3"
}

test "Enter goes to a block's form, and Escape comes back" {
  tab = open_tab("/")
  tab.press_in("Edit Find us", "enter")
  expect tab.is_focused(css("#editor"))
  tab.press("escape")
  expect tab.is_focused("Edit Find us")
}

const prices = "Small $8.50, medium $11.50, large $14.50, family size at $119.50"

fn alerts(tab: BrowserTab) -> List<Text> { tab.texts(css("#editor [role=alert]")) }

fn left_out(limit: Str) -> Text {
  "The end of what you entered was left out. The limit is {limit} characters."
}

fn open_offer() -> BrowserTab {
  tab = open_tab("/")
  tab.press_in("Edit Country loaf", "enter")
  tab
}

test "a paste that loses its end says so, until the field is changed" {
  tab = open_offer()
  tab.type("Price", "")
  tab.paste("Price", prices)
  expect tab.value("Price") == "Small $8.50, medium $11.50, large $14.50, family size at $11"
  expect alerts(tab) == [left_out("60")]
  tab.press("backspace")
  expect tab.value("Price") == prices[..59] and alerts(tab) == []
}

test "text that just fits brings no message, and one more key does" {
  tab = open_offer()
  tab.type("Price", "")
  tab.paste("Price", prices[..60])
  expect tab.value("Price") == prices[..60] and alerts(tab) == []
  tab.press("9")
  expect tab.value("Price") == prices[..60] and alerts(tab) == [left_out("60")]
}

table Limited | label: Str    | limit: Int | written: Str {
  title       | "Name"        | 80         | "80"
  body        | "Description" | 1500       | "1,500"
  detail      | "Price"       | 60         | "60"
}

type Few = Int where 0 <= it <= 4
type Entry = key | paste(Few)
type Entries = List<Entry> where it.size <= 4

test "whatever is entered, anywhere in any field, is all kept or else brings the message" (
  field: Limited,
  spare: Few,
  after_caret: Few,
  entries: Entries,
) {
  set_time_limit(120s)
  tail = "z".repeat(after_caret)
  var head = "a".repeat(field.limit - spare - after_caret)
  tab = open_offer()
  tab.type(field.label, "")
  tab.paste(field.label, head + tail)
  for _ in 0..after_caret { tab.press("left") }

  for entry in entries {
    entered = match entry {
      :key => "k"
      :paste(extra) => "12345"[..extra + 1]
    }

    if entry == :key { tab.press(entered) } else { tab.paste(field.label, entered) }
    kept = entered.first_bytes(field.limit - head.size - tail.size)
    head.add(kept)
    expect tab.value(field.label) == head + tail
    expect alerts(tab) == if kept == entered { [] } else { [left_out(field.written)] }
  }
}
