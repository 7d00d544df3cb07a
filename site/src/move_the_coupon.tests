// The Move the coupon button. rules/safe_spots.tests has more on which place it chooses.
import test_tabs { BrowserTab, css, open_tab }
import ./helpers { blocks_on, expect_everywhere, findings, save_unheard, send, showing, starts }
import ./rules/blocks { Block, Kind, picture }
import ./rules/flyer { Flyer }
import ./rules/helpers as rule_helpers { at_foot, roll }

with test_tabs

test "a coupon is moved to safety on request" {
  tab = open_tab("/")
  send(tab, "$2 off", "2. Inside left")
  tab.click("Move the coupon")
  expect blocks_on(tab, 2) == ["$2 off", "Hello, neighbor", "Picture: croissant"]
  expect tab.is_visible("No coupon cuts through essential text.")
  expect tab.has_text(css(".toast"), "The coupon is now in a safe place on panel 2.")
}

test "Move the coupon may choose a panel where the coupon's code is broken" {
  // At 7 points the code is 567 wide. A center panel has room for 583, and a door for 562.
  var card = Flyer(:gate)
  card.append(Block(:coupon, "Free tea", detail: "W".repeat(24)), 4)
  card.append(Block(:contact, body: "line\n".repeat(30)), 0)
  tab = showing(card)
  expect tab.count(css(".cut")) == 1 and tab.count(css(".broken")) == 0
  tab.click("Move the coupon")
  expect tab.count(css(".cut")) == 0 and tab.count(css(".broken")) == 1
}

test "a coupon with no safe place stays put, and the page says so" {
  var card = Flyer(:half)
  for panel in [0, 2, 3] {
    card.append(Block(:contact, body: "line\n".repeat(32)), panel)
  }

  card.append(Block(:coupon, "Free tea"), 1)
  tab = showing(card)
  tab.click("Move the coupon")
  expect tab.has_text(css(".toast"), "There's no safe place for this coupon.")
  expect blocks_on(tab, 2) == ["Free tea"] and tab.is_visible("1 warning")
}

test "a coupon is moved to a place that's safe in the flyer as another tab left it" {
  var card = Flyer(:half)
  card.append(Block(:coupon, "Free tea"), 2)
  card.append(picture(:cake), 2)
  card.append(Block(:hours, "Open daily"), 3)
  below = card.append(picture(:cake), 3)
  tab = showing(card)

  // Until this change, the last place on the coupon's own panel was safe.
  card.rewrite(below, Block(:contact, body: "line\n".repeat(27)))
  save_unheard(tab, card)
  tab.click("Move the coupon")
  expect blocks_on(tab, 2) == ["Free tea"]
  expect tab.is_visible("No coupon cuts through essential text.")
}

const coupon = Kind.coupon.example()
const new_note = Kind.note.example()
const kept_contact = at_foot(Kind.contact.example())

fn after_the_move(take card: Flyer) -> BrowserTab {
  card.starts_at_top = true
  tab = showing(card)
  expect findings(tab).size == 1
  tab.click("Move the coupon")
  expect findings(tab) == []
  tab
}

test "Move the coupon leaves a kept coupon at the foot, and the note above it at the top" {
  set_time_limit(120s)
  tab = after_the_move(roll([[], [new_note], [at_foot(coupon)], [], [kept_contact]]))
  expect blocks_on(tab, 2) == ["About us", "10% off"]
  expect_everywhere(tab, 2, [85, 1592])
  tab.click("Undo")
  expect starts(tab, 2) == [85] and starts(tab, 3) == [1592] and findings(tab).size == 1
}

test "it passes over a panel that's safe only higher up" {
  set_time_limit(120s)
  tab = after_the_move(roll([
    [kept_contact],
    [new_note],
    [at_foot(coupon)],
    [new_note],
    [kept_contact],
  ]))
  expect blocks_on(tab, 4) == ["About us", "10% off"]
  expect starts(tab, 2) == [85] and starts(tab, 4) == [85, 1592]
}

test "if no panel's last place is safe, it goes higher up on the nearest" {
  set_time_limit(120s)
  var card = Flyer(:half)
  for panel in 0..4 { card.append(kept_contact, panel) }
  card.append(at_foot(coupon), 1)
  tab = after_the_move(card)
  expect blocks_on(tab, 2) == ["10% off", "Find us"] and starts(tab, 2) == [1222, 1765]
}
