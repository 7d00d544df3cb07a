import json
import test_tabs { css, open_tab }
import ../helpers { blocks_on, drop_picture, findings, printed_pictures, send, showing }
import ../rules/blocks { Block, Kind }
import ../rules/flyer { Flyer }
import ../rules/helpers as rule_helpers { deli, lines, photo, png, roll }

with test_tabs

const all_clear = "No coupon cuts through essential text."

test "hours behind the coupons bring warnings, which go when the hours do" {
  tab = open_tab("/")
  expect tab.is_visible(all_clear)
  send(tab, "Opening hours", "5. Inside right")
  expect tab.texts(css(".cut p")) == [
    "Cutting out “Free coffee” cuts into “Opening hours” on panel 5, where it says “Opening hours”",
    "Cutting out “$2 off” cuts into “Opening hours” on panel 5, where it says "
      + "“Opening hours / Tue–Fri / 7am–5pm…”",
  ]
  expect tab.is_visible("2 warnings") and not tab.is_visible(all_clear)
  send(tab, "Opening hours", "6. Back")
  expect tab.is_visible(all_clear) and tab.count(css(".cut")) == 0
}

test "a warning quotes whole words, and marks the lines where they're printed" {
  tab = showing(deli())
  expect tab.texts(css(".cut p")) == [
    "Cutting out “10% off” cuts into “Opening hours” on panel 8, where it says "
      + "“Opening / hours / Monday–Friday…”",
  ]

  // The cut runs from 848 to 1311 with its slack, so it just reaches the time below Wednesday.
  expect tab.count(css("[data-paper='8'] .lost")) == 6
  expect tab.count(css("[data-paper='8'] .lost[y='1301'][width='406']")) == 1
}

test "only the lines that the cut reaches are quoted and turn red, on their own side" {
  var card = Flyer(:half)
  card.append(Block(:coupon, "Free tea"), 2)
  card.append(Block(:contact, body: "a\nb\nc\nd\ne\nf\ng\nh\ni"), 3)
  tab = showing(card)
  tab.click("Flat sheet")
  expect tab.texts(css(".cut p"))
    == ["Cutting out “Free tea” cuts into “Contact” on panel 4, where it says “c / d / e…”"]

  // Nine lines of 60 begin at 780, and the cut reaches from c to g.
  expect tab.count(css(".side-outside .lost")) == 5 and tab.count(css(".side-inside .lost")) == 0
  for y in [900, 960, 1020, 1080, 1140] {
    expect tab.count(css(".side-outside .lost[y='{y}'][height='60']")) == 1
  }
}

test "a new fold can bring a warning" {
  tab = open_tab("/")
  tab.click("Half fold")
  expect tab.has_text(css(".cut"), "cuts into “Early Bird Bakery” on panel 1")
}

test "the owner decides what's essential" {
  tab = open_tab("/")
  tab.press_in("Edit Cakes to order", "enter")
  tab.click("Essential: warn if a coupon cuts it")
  expect tab.count(css(".cut")) == 2
  tab.click(css(".cut:first-of-type .ghost"))
  expect tab.is_visible(all_clear) and not tab.is_checked("Essential: warn if a coupon cuts it")
}

test "a coupon's hole is drawn where the coupon is, in mirror image" {
  tab = open_tab("/")
  tab.click("Flat sheet")
  outside = tab.bounding_box(css(".side-outside > svg"))
  inside = tab.bounding_box(css(".side-inside > svg"))
  holes = tab.bounding_boxes(css(".side-inside .hole"))
  expect holes.size == 2 and tab.count(css(".side-outside .hole")) == 0
  for at, coupon in tab.bounding_boxes(css(".side-outside .cut-line")) {
    from_left = coupon.x + coupon.width / 2.0 - outside.x
    from_right = inside.x + inside.width - holes[at].x - holes[at].width / 2.0
    expect (from_left - from_right).abs() < 1.0
    expect (coupon.y + coupon.height / 2.0 - holes[at].y - holes[at].height / 2.0).abs() < 1.0
  }
}

test "a panel that's too full is reported, and still shows its last line" {
  tab = open_tab("/")
  tab.press_in("Edit Find us", "enter")
  tab.type("Address and phone", "x\n".repeat(45) + "last")
  expect tab.texts(css(".crowded p"))
    == ["Panel 6 is so full that its type is hard to read. Move a block off it."]
  expect tab.texts(css(".face [data-panel='6'] text")).last() == "last"
  expect tab.is_visible("1 warning")
}

const address = "https://www.cornerdeli.example/order/christmas-hampers"

test "a broken word is reported, here and in the print dialog, until a wider panel mends it" {
  var card = Flyer(:gate)
  card.append(Block(:contact, "Order online", body: address), 7)
  tab = showing(card)
  expect tab.texts(css("[data-paper='8'] .block text"))
    == ["Order online", "https://www.cornerdeli.ex", "ample/order/christmas-ha", "mpers"]

  warning = "“Order online” on panel 8 has a word that's too long for one line, so it's broken: "
    + "“https://www.cornerdeli.…”. Shorten it, or try a fold with wider panels."
  expect tab.texts(css(".broken p")) == [warning] and tab.is_visible("1 warning")
  tab.click("Print…")
  expect tab.texts(css(".reminders li")) == [warning] and tab.is_enabled("Print anyway")
  tab.click("Cancel")

  tab.click("Roll fold")
  expect tab.texts(css("[data-paper='6'] .block text")) == ["Order online", address]
  expect tab.count(css(".broken")) == 0 and not tab.is_visible("1 warning")
}

test "each block with broken words has one warning, about its first" {
  var card = Flyer(:gate)
  card.append(Block(:note, body: "See {"W".repeat(40)} or {address}"), 1)
  card.append(Block(:note, "ご注文", body: "詳しくは{address}へどうぞ"), 1)
  card.append(Block(:note, body: "毎朝焼きたてのパンをご用意しております"), 2)
  tab = showing(card)
  [first, second] = tab.texts(css(".broken p")) else panic("there should be two warnings")
  expect first.starts_with("“Note” on panel 2") and first.contains("“{"W".repeat(23)}…”")
  expect second.starts_with("“ご注文” on panel 2") and second.contains("“https://www.")
  expect tab.is_visible("2 warnings")
}

test "the browser draws a line just where the coupon check takes it to be" {
  tab = open_tab("/")
  tab.press_in("Edit Cakes to order", "enter")
  tab.click("Essential: warn if a coupon cuts it")
  marked = tab.bounding_boxes(css("[data-paper='5'] .lost"))
  drawn = tab.bounding_boxes(css("[data-block='Cakes to order'] text"))
  expect drawn.size == 3
  for line in drawn {
    expect marked.any(mark => {
      errors = [
        mark.x - line.x,
        mark.y - line.y,
        mark.width - line.width,
        mark.height - line.height,
      ]
      errors.all(pixels => pixels.abs() < 1.5)
    })
  }
}

test "a picture that two coupons cut into has two warnings, and is marked once" {
  var card = Flyer(:roll)
  for deal in ["Free tea", "Free cake"] { card.append(Block(:coupon, deal), 2) }
  card.append(photo(1200, 800), 4)
  tab = showing(card)
  expect tab.texts(css(".cut p")) == [
    "Cutting out “Free tea” cuts into “photo.png” on panel 5.",
    "Cutting out “Free cake” cuts into “photo.png” on panel 5.",
  ]
  expect tab.count(css("[data-paper='5'] .lost[width='806'][height='538']")) == 1
  expect tab.count(css(".printout .lost")) == 0
}

test "a warning of blur follows the fold and the size, and the print dialog repeats it" {
  set_time_limit(120s)
  tab = showing(Flyer(:roll))
  drop_picture(tab, "logo.png", png(600, 400), 2)
  expect findings(tab) == []
  tab.click("Half fold")
  blur = "“logo.png” on panel 2 prints at 115 pixels to the inch, so it may look blurry. "
    + "Make it smaller, or use a larger file."
  expect printed_pictures(tab, 2) == [(1315, 877)]
  expect findings(tab) == [blur] and tab.is_visible("1 warning")
  tab.click("Print…")
  expect tab.texts(css(".reminders li")) == [blur] and tab.is_enabled("Print anyway")
  tab.click("Cancel")
  tab.click("Edit logo.png")
  tab.click("Medium")
  expect findings(tab) == []
}

test "a coupon behind her map brings a warning, which either button clears, and a drawing none" {
  set_time_limit(120s)
  tab = showing(Flyer(:roll))
  tab.click("Add coupon")
  send(tab, "10% off", "3. Flap")
  drop_picture(tab, "map.png", png(1200, 800), 5)
  cut = "Cutting out “10% off” cuts into “map.png” on panel 5."
  expect findings(tab) == [cut] and tab.count(css("[data-paper='5'] .lost")) == 1
  tab.click("It's not essential")
  expect findings(tab) == [] and tab.count(css(".lost")) == 0
  tab.click("Undo")
  expect findings(tab) == [cut]
  tab.click("Move the coupon")
  expect findings(tab) == [] and blocks_on(tab, 5) == ["map.png"]
  tab.click("Undo")
  tab.click("Edit map.png")
  tab.click("cake")
  expect findings(tab) == [] and blocks_on(tab, 3) == ["10% off"]
}

test "four kinds of warning at once come in one order, on the page and in the print dialog" {
  set_time_limit(120s)
  order = "https://www.cornerdeli.example/order/christmas-hampers/for-the-whole-family"
  tab = showing(roll([
    [],
    [Block(:note, "Order", body: order)],
    [Kind.coupon.example()],
    [lines(60)],
    [Kind.contact.example()],
  ]))

  drop_picture(tab, "logo.png", png(300, 300), 1)
  sentences: List<Text> = [
    "Cutting out “10% off” cuts into “Find us” on panel 5, where it says "
      + "“Find us / 1 Main Street / 555-0100”",
    "Panel 4 is so full that its type is hard to read. Move a block off it.",
    "“Order” on panel 2 has a word that's too long for one line, so it's broken: "
      + "“https://www.cornerdeli.…”. Shorten it, or try a fold with wider panels.",
    "“logo.png” on panel 1 prints at 92 pixels to the inch, so it may look blurry. "
      + "Make it smaller, or use a larger file.",
  ]

  expect tab.is_visible("4 warnings") and findings(tab) == sentences
  tab.click("Print…")
  expect tab.texts(css(".reminders li")) == sentences and tab.is_enabled("Print anyway")
}

test "a warning's button keeps the focus when the warning above it goes" {
  var card = Flyer(:roll)
  tea = card.append(Block(:coupon, "Free tea"), 2)
  card.append(Block(:coupon, "Free cake"), 2)
  card.append(photo(1200, 800), 4)
  tab = showing(card)
  tab.focus(css(".cut:nth-of-type(2) .ghost"))
  card.remove(tea)
  tab.store(:local, "flyer", json.encode(card))
  expect tab.count(css(".cut")) == 1 and tab.is_focused("It's not essential")
}
