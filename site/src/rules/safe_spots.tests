import ./blocks { Block }
import ./folds { Fold }
import ./rearranging
import ./samples

const tea = Block(:coupon, "Free tea")

test "a coupon stays on its own panel if there's a safe place there" {
  var card = Flyer(:half)
  id = card.append(tea, 2)
  card.append(blocks.picture(:cake), 2)
  card.append(Block(:hours, "Open daily"), 3)
  card.append(blocks.picture(:cake), 3)
  expect nearest(card, id) == Spot { panel: 2, index: 1 }
}

test "it goes to the foot of a panel rather than between blocks, if both are safe" {
  var card = Flyer(:half)
  id = card.append(tea, 2)
  card.append(Block(:hours, "Open daily"), 3)
  for panel in [2, 2, 3, 3] { card.append(blocks.picture(:cake), panel) }
  expect problems_of(card).clashes.size == 1
  expect problems_of(moved(card, id, Spot { panel: 2, index: 1 })).clashes == []
  expect move_to_safety(edit card, id) == Spot { panel: 2, index: 2 }
  expect card.items_on(2)[2].id == id
}

test "there's no safe place if only the cover has nothing essential behind it" {
  var card = Flyer(:half)
  for panel in [0, 2, 3] {
    card.append(Block(:contact, body: "line\n".repeat(32)), panel)
  }

  id = card.append(tea, 1)
  expect nearest(card, id) is none
}

test "the bakery's warnings can all be cleared, in every fold" {
  var card = samples.bakery()
  rearranging.change_fold(edit card, Fold.all[each(0..4)])
  for clash in problems_of(card).clashes {
    spot = nearest(card, clash.coupon) else panic("no place was found")
    card.move(clash.coupon, spot.panel, spot.index)
  }

  expect problems_of(card) == Problems { clashes: [], crowded: [] }
}
