// How to fold the printed sheet, in words and in marks.
import ./folding
import ./folds { Side }
import ./sheet { Sheet }

// Where each crease is on one side of the sheet, in the order that they're made.
pub fn fold_marks(flat: Sheet, side: Side) -> List<Int> {
  folding.creases(flat.fold).map(crease => {
    leaf = flat.leaf_area(side, crease.hinge)
    if side == :inside { leaf.x } else { leaf.right() }
  })
}

// These begin with the inside facing up.
pub fn in_words(flat: Sheet) -> List<Text> {
  var sentences = List<Text>()
  for at, crease in folding.creases(flat.fold) {
    way = if crease.bend == :valley { "over the top" } else { "underneath" }
    sentences.push("At mark {at + 1}, fold the {crease.wing.name} side {way}.")
  }

  sentences
}

expect fold_marks(Sheet { fold: :roll }, :inside) == [1994, 997]
expect fold_marks(Sheet { fold: :roll }, :outside) == [976, 1973]
expect fold_marks(Sheet { fold: :gate }, :inside) == [732, 2238, 1485]
