import ./blocks { Block }
import ./folds { Fold }
import ./helpers { at_foot, photo }
import ./rearranging
import ./samples

const tea = Block(:coupon, "Free tea")

test "a coupon stays on its own panel if there's a safe place there" {
  var card = Flyer(:half)
  id = card.append(tea, 2)
  card.append(blocks.picture(:cake), 2)
  card.append(Block(:hours, "Open daily"), 3)
  card.append(blocks.picture(:cake), 3)
  expect nearest(card, id) == Spot { panel: 2, index: 1 }
}

test "it goes last on a panel rather than between blocks, if both are safe" {
  var card = Flyer(:half)
  id = card.append(tea, 2)
  card.append(Block(:hours, "Open daily"), 3)
  for panel in [2, 2, 3, 3] { card.append(blocks.picture(:cake), panel) }
  expect problems_of(card).clashes.size == 1
  expect problems_of(moved(card, id, Spot { panel: 2, index: 1 })).clashes == []
  expect move_to_safety(edit card, id) == Spot { panel: 2, index: 2 }
  expect card.items_on(2)[2].id == id
}

test "there's no safe place if only the cover has nothing essential behind it" {
  var card = Flyer(:half)
  for panel in [0, 2, 3] {
    card.append(Block(:contact, body: "line\n".repeat(32)), panel)
  }

  id = card.append(tea, 1)
  expect nearest(card, id) is none
}

test "the bakery's warnings can all be cleared, in every fold" {
  var card = samples.bakery()
  rearranging.change_fold(edit card, Fold.all[each(0..4)])
  for clash in problems_of(card).clashes {
    spot = nearest(card, clash.coupon) else panic("no place was found")
    card.move(clash.coupon, spot.panel, spot.index)
  }

  expect problems_of(card) == Problems { clashes: [], crowded: [] }
}

test "it isn't sent to a panel that's already too full to read" {
  var card = Flyer(:half)
  card.append(Block(:note, body: "line\n".repeat(60)), 1)
  id = card.append(tea, 2)
  card.append(Block(:contact, body: "line\n".repeat(32)), 3)
  expect problems_of(card).crowded == [1]
  expect nearest(card, id) == Spot { panel: 3, index: 0 }
}

test "it isn't left where another coupon cuts into it" {
  var card = Flyer(:half)
  card.append(Block(:note, body: "line\n".repeat(5)), 2)
  id = card.append(tea, 2)
  card.append(Block { ..Block(:coupon, body: "line\n".repeat(7)), is_essential: false }, 3)
  card.append(Block(:hours, "Open daily"), 3)
  expect problems_of(card).clashes.map(clash => (clash.coupon, clash.victim)) == [(2, 4), (3, 2)]
  expect move_to_safety(edit card, id) is not none
  expect problems_of(card).clashes == []
}

test "it's moved away from her picture, and not to behind another" {
  var card = Flyer(:roll)
  id = card.append(tea, 2)
  for panel in [0, 4] { card.append(photo(1200, 800), panel) }
  expect problems_of(card).clashes.size == 1
  expect move_to_safety(edit card, id) == Spot { panel: 3, index: 0 }
}

test "a kept coupon goes last on the lower of two panels that are as near" {
  var card = Flyer(:roll)
  for panel in [1, 3] { card.append(Block(:note, "Note"), panel) }
  id = card.append(at_foot(tea), 2)
  card.append(at_foot(Block(:hours, "Open daily")), 4)
  expect problems_of(moved(card, id, Spot { panel: 3, index: 1 })).clashes == []
  expect nearest(card, id) == Spot { panel: 1, index: 1 }
}

test "a kept coupon goes higher up sooner than to the foot of the cover" {
  var card = Flyer(:half)
  for panel in [0, 2, 3] { card.append(at_foot(Block(:hours, "Open daily")), panel) }
  id = card.append(at_foot(tea), 1)
  expect problems_of(moved(card, id, Spot { panel: 0, index: 1 })).clashes == []
  expect nearest(card, id) == Spot { panel: 2, index: 0 }
}
