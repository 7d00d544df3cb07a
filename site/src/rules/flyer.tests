import ./helpers { lettered, letters }

test "a new block goes where it's dropped" {
  var card = lettered(:half, ["a", "bc", "", "d"])
  _ = card.add(Block(:note, "x"), 1, 1)
  _ = card.add(Block(:note, "y"), 2, 5)
  _ = card.add(Block(:note, "z"), 0, 0)
  expect letters(card) == ["za", "bxc", "y", "d"]
}

test "a block moves within its panel, or to another" {
  var card = lettered(:half, ["a", "bcd", "", "e"])
  card.move(2, 1, 2)
  expect letters(card) == ["a", "cdb", "", "e"]
  card.move(5, 1, 1)
  expect letters(card) == ["a", "cedb", "", ""]
}

test "a block that has been removed can't be moved or rewritten, and its id isn't used again" {
  var card = lettered(:half, ["a", "b", "", ""])
  card.remove(2)
  expect card.append(Block(:note, "c"), 3) == 3
  card.move(2, 2, 0)
  card.rewrite(2, Block(:note, "x"))
  card.rewrite(1, Block(:note, "y"))
  expect letters(card) == ["y", "", "", "c"]
}

test "nor is an id used again after the flyer is replaced, or that's undone" {
  first = lettered(:half, ["a", "b", "", ""])
  var card = copy first
  card.replace_with(lettered(:roll, ["x", "", "y"]))
  expect letters(card) == ["x", "", "y", "", "", ""] and card.items.map(item => item.id) == [3, 4]
  card.restore(first)
  expect card.items == first.items and card.append(Block(:note, "c"), 3) == 5
}

test "a new fold follows a sound proposal" {
  var card = lettered(:half, ["a", "bc", "de", "f"])
  card.refold(:roll, [0, 1, 2, 4, 4, 5])
  expect letters(card) == ["a", "b", "c", "", "de", "f"]
}

test "a bad proposal can't lose, reorder or uncover anything" {
  var card = lettered(:roll, ["a", "b", "c", "d", "", ""])
  card.refold(:half, [2, -4, 9, 1])
  expect letters(card) == ["a", "b", "", "cd"]
}
