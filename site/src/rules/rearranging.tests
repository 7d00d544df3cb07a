import ./blocks { Block }
import ./helpers { lettered, letters }

// Gives every block the same long text, so that two of them about fill a narrow panel.
fn wordy(fold: Fold, panels: [Str]) -> Flyer {
  var card = lettered(fold, panels)
  for item in copy card.items {
    card.rewrite(item.id, Block { ..item.block, body: "line\n".repeat(14) })
  }

  card
}

test "more panels spread the blocks out, in order" {
  var card = wordy(:half, ["ab", "cdef", "gh", "i"])
  change_fold(edit card, :gate)
  expect letters(card) == ["ab", "c", "d", "e", "f", "g", "h", "i"]
}

test "fewer panels share the blocks evenly" {
  var card = wordy(:roll, ["a", "bcd", "e", "f", "g", "hi"])
  change_fold(edit card, :half)
  expect letters(card) == ["a", "bcd", "efg", "hi"]
}

test "a tall block counts for more than a short one" {
  var card = lettered(:roll, ["", "a", "b", "c", "d", ""])
  card.rewrite(1, Block(:note, "a", body: "line\n".repeat(14)))
  change_fold(edit card, :half)
  expect letters(card) == ["", "a", "bcd", ""]
}

test "small neighbors stay together, and spare panels come last" {
  var card = lettered(:half, ["a", "bc", "d", "e"])
  change_fold(edit card, :roll)
  expect letters(card) == ["a", "bc", "d", "", "", "e"]
}

test "trying other folds and coming back restores the owner's arrangement" (tried: List<Fold>) {
  var card = wordy(:roll, ["a", "", "bcde", "", "f", "g"])
  for fold in tried { change_fold(edit card, fold) }
  change_fold(edit card, :roll)
  expect letters(card) == ["a", "", "bcde", "", "f", "g"]
}

test "an old arrangement doesn't undo a move that was made since" {
  var card = lettered(:roll, ["a", "b", "c", "", "", "d"])
  change_fold(edit card, :half)
  card.move(2, 3, 1)
  change_fold(edit card, :roll)
  expect letters(card) == ["a", "c", "", "", "", "db"]
}

test "an empty flyer takes any fold" (fold: Fold) {
  var card = Flyer(:half)
  change_fold(edit card, fold)
  expect card.fold == fold and card.items.is_empty()
}
