import ./folds { Fold }
import ./helpers { lettered, photo }
import ./rearranging

type Id = Int where 1 <= it <= 4
type Panel = Int where 0 <= it <= 3
type Edit = retitle(Id) | move(Id, Panel) | remove(Id) | add(Panel) | refold(Fold)

fn four_notes() -> Flyer { lettered(:half, ["a", "bc", "", "d"]) }

fn edited(edits: [Edit]) -> Flyer {
  var card = four_notes()
  for step in edits {
    match step {
      :retitle(id) => card.rewrite(id, Block(:note, "x"))
      :move(id, panel) => card.move(id, panel, 0)
      :remove(id) => card.remove(id)
      :add(panel) => card.append(Block(:note, "a"), panel)
      :refold(fold) => rearranging.change_fold(edit card, fold)
    }
  }

  card
}

test "a tab that's up to date is sure of every block and panel" (edits: List<Edit>, panel: Panel) {
  card = edited(edits)
  expect card.items.all(item => is_untouched(card, card, item.id))
  expect is_same_panel(card, card, panel)
}

test "a block is still known after any two edits, unless it's removed" (
  one: Edit,
  two: Edit,
  id: Id,
) {
  saved = edited([one, two])
  expect is_same_block(four_notes(), saved, id) == (saved.item(id) is not none)
}

test "a block that's alone is known after one edit, but not with new words in a new place" {
  seen = lettered(:half, ["", "a"])
  expect is_same_block(seen, lettered(:half, ["", "x"]), 1)
  expect is_same_block(seen, lettered(:gate, ["", "a"]), 1)
  expect is_same_block(seen, lettered(:half, ["", "ab"]), 1)
  expect not is_same_block(seen, lettered(:gate, ["", "x"]), 1)
  expect not is_same_block(seen, lettered(:half, ["", "xy"]), 1)
}

test "nothing is known once the flyer is replaced, even by its twin" (edits: List<Edit>, id: Id) {
  var saved = edited(edits)
  saved.replace_with(four_notes())
  expect not is_same_block(four_notes(), saved, id)
  expect not is_same_panel(four_notes(), saved, id - 1)
}

test "a panel is the same until its blocks or the fold are changed" {
  saved = edited([:add(1), :retitle(4)])
  expect List.filled_by(4, panel => is_same_panel(four_notes(), saved, panel))
    == [true, false, true, true]
  expect not is_same_panel(four_notes(), edited([:refold(:roll)]), 0)
}

test "a new picture merges with a new size, but not with another picture or a drawing" {
  (seen, hers) = (photo(3, 2), photo(1, 1))
  expect merge(seen, hers, photo(3, 2, size: :small)) == photo(1, 1, size: :small)
  expect merge(seen, hers, photo(2, 2)) is none
  expect merge(blocks.picture(:shop), blocks.picture(:cake), hers) is none
}

test "a flyer is still known after any one edit, but not once it's replaced" (step: Edit) {
  var saved = edited([step])
  expect not seems_replaced(four_notes(), saved)
  saved.replace_with(four_notes())
  expect seems_replaced(four_notes(), saved) and seems_replaced(Flyer(:half), saved)
  expect not seems_replaced(Flyer(:half), lettered(:half, ["a"]))
}
