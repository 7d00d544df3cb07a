import ./blocks
import ./folds { Fold }
import ./helpers { lettered }
import ./text_checks

test "blocks are stacked in the middle of their panel" {
  // A note's heading is 105 high, and the right half of an A4 sheet begins at 1485.
  expect lay_out(lettered(:half, ["", "", "ab", ""])).map(placed => placed.frame) == [
    Area { x: 1570, y: 885, width: 1315, height: 105 },
    Area { x: 1570, y: 1110, width: 1315, height: 105 },
  ]
}

test "a picture grows into spare room, until it's square" {
  var card = Flyer(:roll)
  card.append(blocks.picture(:cake), 0)
  frame = lay_out(card)[0].frame
  expect frame.width == 827 and frame.height == 827
}

fn expect_nothing_cut_off(card: Flyer) {
  for placed in lay_out(card) {
    expect placed.art.lines.all(line => placed.frame.contains(placed.area_of(line)))
  }
}

test "every line is inside its block's frame" (fold: Fold, contents: List<(Block, Bool)>) {
  var card = Flyer(fold)
  for (block, is_inside) in contents {
    card.append(block, if is_inside { 1 } else { 0 })
  }

  expect_nothing_cut_off(card)
}

test "even with a hundred blocks on one panel" {
  var card = Flyer(:gate)
  for at in 0..100 { card.append(blocks.Kind.all[at % 7].example(), 1) }
  expect_nothing_cut_off(card)
}

test "or with more rows of hours than the panel has tenths of a millimeter" {
  var card = Flyer(:half)
  for _ in 0..3 { card.append(Block(:hours, body: "a\n".repeat(750)), 1) }
  expect text_checks.crowded_panels(lay_out(card)) == [1]
  expect_nothing_cut_off(card)
}
