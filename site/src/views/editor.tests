import test_tabs { BrowserTab, css, open_tab, wait }
import ../helpers { blocks_on }

with test_tabs

test "what's typed appears on the flyer" {
  tab = open_tab("/")
  tab.click("Edit Free coffee")
  tab.type("Deal", "Free tea")
  tab.type("Conditions", "on Sundays")
  tab.type("Code", "TEA")
  expect tab.texts(css(".face [data-panel='3'] text"))[..3] == ["Free tea", "on Sundays", "TEA"]
  tab.click("Edit Country loaf")
  expect tab.value("Price") == "$6"
}

test "a block with no words can still be found" {
  tab = open_tab("/")
  tab.click("Edit Opening offers")
  tab.type("Heading", "")
  tab.click("Done")
  tab.click("Edit Note")
  expect tab.value("Heading") == ""
}

test "a block is sent to the end of another panel, and then removed" {
  tab = open_tab("/")
  tab.click("Edit Picture: cake")
  tab.click("pizza")
  tab.type("Panel", "6. Back")
  expect blocks_on(tab, 6) == ["Opening hours", "Find us", "Picture: pizza"]
  tab.click("Remove")
  expect blocks_on(tab, 6) == ["Opening hours", "Find us"]
  expect tab.is_visible("Paper and colors")
}

test "the preview turns to the selected block, and the form follows it into a new fold" {
  tab = open_tab("/")
  tab.click("Edit Find us")
  wait(3s)
  expect tab.texts(css(".step[aria-pressed=true]")) == ["Turn it over"]
  tab.click("Gate fold")
  expect tab.value("Panel") == "7"
  tab.click("Half fold")
  expect tab.value("Panel") == "3"
}

test "Enter goes to a block's form, and Escape comes back" {
  tab = open_tab("/")
  tab.press_in("Edit Find us", "enter")
  expect tab.is_focused(css("#editor"))
  tab.press("escape")
  expect tab.is_focused("Edit Find us")
}

const prices = "Small $8.50, medium $11.50, large $14.50, family size at $119.50"

fn alerts(tab: BrowserTab) -> List<Text> { tab.texts(css("#editor [role=alert] p")) }

fn left_out(limit: Str) -> Text {
  "The end of what you entered was left out. The limit is {limit} characters."
}

fn open_offer() -> BrowserTab {
  tab = open_tab("/")
  tab.set_frame_rate(4)
  tab.press_in("Edit Country loaf", "enter")
  tab
}

test "a paste that loses its end says so, until the field is changed" {
  tab = open_offer()
  tab.type("Price", "")
  tab.paste("Price", prices)
  expect tab.value("Price") == "Small $8.50, medium $11.50, large $14.50, family size at $11"
  expect alerts(tab) == [left_out("60")]
  tab.press("backspace")
  expect tab.value("Price") == prices[..59] and alerts(tab) == []
}

test "text that just fits brings no message, and one more key does" {
  tab = open_offer()
  tab.type("Price", "")
  tab.paste("Price", prices[..60])
  expect tab.value("Price") == prices[..60] and alerts(tab) == []
  tab.press("9")
  expect tab.value("Price") == prices[..60] and alerts(tab) == [left_out("60")]
}

table Limited | label: Str    | limit: Int | written: Str {
  title       | "Name"        | 80         | "80"
  body        | "Description" | 1500       | "1,500"
  detail      | "Price"       | 60         | "60"
}

test "whatever is entered, anywhere in any field, is all kept or else brings the message" {
  set_time_limit(120s)
  field = each(Limited.title, Limited.body, Limited.detail)
  tab = open_offer()
  for spare in 0..=3 {
    for tail in ["", "zz"] {
      for entries in [["k", "123"], ["123", "k"]] {
        var head = "a".repeat(field.limit - spare - tail.size)
        tab.type(field.label, "")
        tab.paste(field.label, head + tail)
        for _ in 0..tail.size { tab.press("left") }

        for entered in entries {
          if entered == "k" { tab.press(entered) } else { tab.paste(field.label, entered) }
          kept = entered.first_bytes(field.limit - head.size - tail.size)
          head.add(kept)
          expect tab.value(field.label) == head + tail
          expect alerts(tab) == if kept == entered { [] } else { [left_out(field.written)] }
        }
      }
    }
  }
}

test "the message belongs to its field, and stays until the form is closed" {
  tab = open_offer()
  tab.paste("Price", prices)
  tab.fire_event("Price", "compositionend")
  tab.type("Name", "Rye")
  wait(1m)
  about_price = tab.attribute("Price", "aria-describedby") else ""
  expect tab.texts(css("#{about_price}[role=alert]")) == [left_out("60")]
  tab.click("Done")
  tab.press_in("Edit Rye", "enter")
  expect alerts(tab) == []
}

test "a new line counts as a character" {
  tab = open_offer()
  tab.type("Description", "")
  tab.paste("Description", "a".repeat(1499))
  tab.press("enter")
  expect alerts(tab) == []
  tab.press("enter")
  expect tab.value("Description").size == 1500 and alerts(tab) == [left_out("1,500")]
}

test "Ctrl+Z in the field takes back a paste that was cut" {
  tab = open_offer()
  label = each("Price", "Description")
  _ = tab.bounding_box(label)  // This moves the test to Chromium, whose own undo is at stake.
  tab.type(label, "$7")
  tab.press("ctrl+a")
  tab.paste(label, prices.repeat(30))
  expect alerts(tab).size == 1
  tab.press("ctrl+z")
  expect tab.value(label) == "$7" and alerts(tab) == []
}

test "Delete removes the selected block, but not from inside a field" {
  tab = open_tab("/")
  tab.press_in("Edit Find us", "enter")
  tab.press_in("Heading", "delete")
  expect blocks_on(tab, 6).size == 2
  tab.press_in("Done", "delete")
  expect blocks_on(tab, 6) == ["Opening hours"]
  tab.press("ctrl+z")
  expect blocks_on(tab, 6).size == 2
}
