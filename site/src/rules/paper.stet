// The paper that a flyer is printed on.
//
// Every length in the rules is a whole number of tenths of a millimeter. Metric and American sheets
// are both exact in that unit, so adding up panels never meets a rounding error.
import json { Json }

pub type SheetLength = Int where 1000 <= it <= 10_000
pub type Tuck = Int where 1 <= it <= 100

// A sheet always lies on its long side.
pub table Paper | label: Str  | width: SheetLength | height: SheetLength {
  a4            | "A4"        | 2970               | 2100
  letter        | "US Letter" | 2794               | 2159
  legal         | "US Legal"  | 3556               | 2159
}

// These are the true sizes: A4 is 297 by 210 mm, Letter 11 by 8.5 inches, and Legal 14 by 8.5.
claim every size: Paper {
  spec inch = 254
  (size.width, size.height) == match size {
    :a4 => (297 * 10, 210 * 10)
    :letter => (11 * inch, 17 * inch / 2)
    :legal => (14 * inch, 17 * inch / 2)
  }
}

// `tuck` is how much narrower a panel has to be to lie flat inside a fold of this paper.
pub table Weight | label: Str       | tuck: Tuck {
  office         | "Office paper"   | 20
  brochure       | "Brochure paper" | 30
  card           | "Thin card"      | 40
}

Paper is Json
Weight is Json

// Writes a length in millimeters, with nothing rounded away.
pub fn millimeters(length: Int) -> Text {
  if length % 10 == 0 { "{length / 10}" } else { "{length / 10}.{length % 10}" }
}

expect millimeters(2970) == "297"
expect millimeters(2794) == "279.4"
