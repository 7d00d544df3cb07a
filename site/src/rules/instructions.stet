// How to fold the printed sheet, in words and in marks.
import ./folding
import ./folds { Side }
import ./sheet { Sheet }

// Where each crease is on one side of the sheet, in the order that they're made.
pub fn fold_marks(flat: Sheet, side: Side) -> List<Int> {
  claim result.size == flat.fold.leaves - 1

  // Each is at its own crease, which from the outside is as far from the right edge.
  claim every at, crease in folding.creases(flat.fold) {
    spec from_left = flat.widths()[..crease.hinge].sum()
    result[at] == if side == :inside { from_left } else { flat.paper.width - from_left }
  }

  folding.creases(flat.fold).map(crease => {
    leaf = flat.leaf_area(side, crease.hinge)
    if side == :inside { leaf.x } else { leaf.right() }
  })
}

fn marks_every_seam(flat: Sheet, side: Side) -> Bool {
  seams = flat.panels_on(side)[1..].map(number => flat.panel_area(number).x)
  fold_marks(flat, side).sorted() == seams
}

const well_marked: List<Sheet> =
  sheet.all.filter(flat => Side.all.all(side => marks_every_seam(flat, side)))

// On both sides there's one mark wherever two panels meet, and none that would fold through a
// panel.
claim every flat: Sheet { well_marked.has(flat) }

// These begin with the inside facing up.
pub fn in_words(flat: Sheet) -> List<Text> {
  var sentences = List<Text>()
  for at, crease in folding.creases(flat.fold) {
    way = if crease.bend == :valley { "over the top" } else { "underneath" }
    sentences.push("At mark {at + 1}, fold the {crease.wing.name} side {way}.")
  }

  sentences
}

expect fold_marks(Sheet { fold: :roll }, :inside) == [1994, 997]
expect fold_marks(Sheet { fold: :roll }, :outside) == [976, 1973]
expect fold_marks(Sheet { fold: :gate }, :inside) == [732, 2238, 1485]

test "each fold's instructions say which side to fold at each mark, and which way" {
  expect in_words(Sheet { fold: :half }) == ["At mark 1, fold the left side over the top."]
  expect in_words(Sheet { fold: :roll }) == [
    "At mark 1, fold the right side over the top.",
    "At mark 2, fold the left side over the top.",
  ]
  expect in_words(Sheet { fold: :zigzag })
    == ["At mark 1, fold the right side underneath.", "At mark 2, fold the left side over the top."]
  expect in_words(Sheet { fold: :gate }) == [
    "At mark 1, fold the left side over the top.",
    "At mark 2, fold the right side over the top.",
    "At mark 3, fold the left side over the top.",
  ]
}
