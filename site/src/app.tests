import test_tabs { css, open_tab, wait }
import ./helpers { all_blocks, findings, messages }

with test_tabs

test "the first visit shows a bakery's flyer" {
  tab = open_tab("/")
  tab.click("Flat sheet")
  expect tab.title() == "Folded Flyer Maker"
  expect tab.texts(css("figcaption"))
    == ["Outside 97.6 + 99.7 + 99.7 = 297 mm", "Inside 99.7 + 99.7 + 97.6 = 297 mm"]
  expect tab.texts(css(".side-outside li")) == ["3. Flap tucks in", "6. Back", "1. Cover"]
  expect tab.has_text(css(".side-outside [data-panel='1']"), "Early Bird")
}

test "the example in README.md runs as it's shown" {
  tab = open_tab("/")
  tab.click("Edit Early Bird Bakery")
  tab.type("Name", "Rosa's Bread")
  tab.click("Done")
  tab.click("Half fold")
  expect all_blocks(tab).size == 16 and tab.count(css(".paper")) == 4
  expect tab.is_visible("2 warnings") and tab.count(css("[data-paper='1'] .lost")) > 0
  expect findings(tab)[0]
    == "Cutting out “Free coffee” cuts into “Rosa's Bread” on panel 1, where it says "
      + "“NOW OPEN ON MILL LANE”"

  tab.click(css(".finding:first-of-type button", text: "Move the coupon"))
  expect messages(tab) == ["The coupon is now in a safe place on panel 2."]
  expect findings(tab)[0].starts_with("Cutting out “$2 off”")
  tab.click("Move the coupon")
  expect tab.is_visible("No coupon cuts through essential text.")

  tab.click("Flat sheet")
  expect tab.texts(css("figcaption"))[0] == "Outside 148.5 + 148.5 = 297 mm"
  tab.click("Print…")
  expect tab.is_visible("Use A4 paper, on both sides, at 100% scale with no margins.")
  expect tab.texts(css(".advice li")) == ["At mark 1, fold the left side over the top."]
  tab.click("Print")
  expect tab.count(css("dialog")) == 0
}

test "each fold has its own widths, and its own order of panels on the outside" {
  tab = open_tab("/")
  tab.click("Flat sheet")
  tab.click("Half fold")
  expect tab.texts(css(".side-outside figcaption")) == ["Outside 148.5 + 148.5 = 297 mm"]
  expect tab.texts(css(".side-outside li")) == ["4. Back", "1. Cover"]
  tab.click("Zigzag fold")
  expect tab.texts(css(".side-outside figcaption")) == ["Outside 99 + 99 + 99 = 297 mm"]
  expect tab.texts(css(".side-outside li")) == ["5. Outside left", "6. Outside middle", "1. Cover"]
  tab.click("Gate fold")
  expect tab.texts(css(".side-outside figcaption"))
    == ["Outside 73.2 + 75.3 + 75.3 + 73.2 = 297 mm"]
  expect tab.texts(css(".side-outside li"))
    == ["3. Right door tucks in", "8. Back", "1. Cover", "2. Left door tucks in"]
}

test "thicker paper narrows the flap further" {
  tab = open_tab("/")
  tab.click("Flat sheet")
  tab.type("Paper size", "US Letter")
  tab.type("Thickness", "Thin card")
  expect tab.texts(css(".side-inside figcaption")) == ["Inside 94.5 + 94.5 + 90.4 = 279.4 mm"]
  expect tab.is_visible("The flap is 4.1 mm narrower than the cover, so that it tucks in flat.")
}

test "Paper and colors says what each fold tucks in" {
  tab = open_tab("/")
  tab.type("Paper size", "US Letter")
  tab.type("Thickness", "Brochure paper")
  for (fold, sentence) in [
    ("Half", "Nothing tucks inside this fold, so no panel is narrowed."),
    ("Roll", "The flap is 3.2 mm narrower than the cover, so that it tucks in flat."),
    ("Zigzag", "Nothing tucks inside a zigzag. When it's closed, panel 4 is on the back."),
    ("Gate", "Each door is 3.1 mm narrower than the cover, so that it tucks in flat."),
  ] {
    tab.click("{fold} fold")
    expect tab.texts(css(".tuck")) == [sentence]
  }
}

test "every fold fits a phone, and a block's form doesn't hide the block" {
  set_time_limit(120s)
  tab = open_tab("/")
  tab.set_frame_rate(4)
  tab.resize(360, 740)
  for fold in ["Half", "Roll", "Zigzag", "Gate"] {
    tab.click("{fold} fold")
    expect not tab.overflows_horizontally(css("html"))
  }

  tab.tap("Edit Find us")
  wait(1s)
  block = tab.bounding_box("Edit Find us")
  expect 0.0 <= block.y and block.y + block.height <= tab.bounding_box(css("#editor")).y
}

test "a theme colors the printed cover, and Ink saver leaves it white" {
  tab = open_tab("/")
  ground = css(".printout [data-panel='1'] > rect")
  tab.click("Harbor")
  expect tab.attribute(ground, "fill") == "#13294b"
  tab.click("Ink saver")
  expect tab.attribute(ground, "fill") == "#ffffff"
}

test "clicking and typing at random never breaks the page" {
  set_time_limit(120s)
  tab = open_tab("/")
  tab.set_frame_rate(4)
  tab.run_random_steps(60)
}
