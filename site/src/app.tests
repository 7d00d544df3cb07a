import test_tabs { css, open_tab }

with test_tabs

test "the first visit shows a bakery's flyer" {
  tab = open_tab("/")
  expect tab.title() == "Folded Flyer Maker"
  expect tab.texts(css("figcaption"))
    == ["Outside 97.6 + 99.7 + 99.7 = 297 mm", "Inside 99.7 + 99.7 + 97.6 = 297 mm"]
  expect tab.texts(css(".side-outside li")) == ["3. Flap tucks in", "6. Back", "1. Cover"]
  expect tab.has_text(css(".side-outside [data-panel='1']"), "Early Bird")
}
