import test_tabs { open_tab }
import ./helpers { chosen_colors, chosen_fold, showing }

with test_tabs

test "a burst of typing is one step to undo, and choosing the same fold is none" {
  tab = open_tab("/")
  tab.click("Roll fold")
  tab.press_in("Edit Find us", "enter")
  tab.type("Heading", "Visit")
  tab.click("Half fold")
  tab.click("Undo")
  expect chosen_fold(tab) == "Roll fold" and tab.value("Heading") == "Visit"
  tab.click("Undo")
  expect tab.value("Heading") == "Find us" and tab.is_disabled("Undo")
  tab.click("Redo")
  expect tab.value("Heading") == "Visit"
}

test "Undo goes back 200 steps, and no further" {
  set_time_limit(120s)
  tab = showing(Flyer(:roll))
  expect chosen_colors(tab) == "Crust"
  for at in 0..201 { tab.click(["Fern", "Harbor", "Plum"][at % 3]) }
  for _ in 0..200 {
    expect tab.is_enabled("Undo")
    tab.click("Undo")
  }

  expect tab.is_disabled("Undo") and chosen_colors(tab) == "Fern"
}
