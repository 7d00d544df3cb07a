// The four folds: how each divides a sheet, and the order in which it shows its panels.
//
// Creases divide a sheet into leaves, which are counted from the left while the inside faces up.
// Each leaf carries two panels, one on each side of the paper.
import json { Json }
import ./paper { SheetLength, Tuck }

pub type LeafCount = Int where 2 <= it <= 4

pub table Fold | label: Str | leaves: LeafCount | summary: Str {
  half         | "Half"     | 2                 | "Opens like a card"
  roll         | "Roll"     | 3                 | "A flap tucks inside"
  zigzag       | "Zigzag"   | 3                 | "Pulls out in pleats"
  gate         | "Gate"     | 4                 | "Two doors inside"
}

Fold is Json

pub fn Fold.panel_count(self) -> Int { 2 * @leaves }

pub table Side | label: Str {
  outside      | "Outside"
  inside       | "Inside"
}

// `step` is how many moves a customer has made by the time that this panel first faces them.
pub data Panel { name: Text, side: Side, leaf: Int, step: Int }

// The panels in the order that a customer discovers them. A panel's number is its place here.
pub fn Fold.panels(self) -> List<Panel> {
  claim never panics
  claim result.size == @panel_count()
  claim every panel in result { 0 <= panel.leaf < @leaves }

  match self {
    :half => [
      Panel { name: "Cover", side: :outside, leaf: 0, step: 0 },
      Panel { name: "Inside left", side: :inside, leaf: 0, step: 1 },
      Panel { name: "Inside right", side: :inside, leaf: 1, step: 1 },
      Panel { name: "Back", side: :outside, leaf: 1, step: 2 },
    ]
    :roll => [
      Panel { name: "Cover", side: :outside, leaf: 0, step: 0 },
      Panel { name: "Inside left", side: :inside, leaf: 0, step: 1 },
      Panel { name: "Flap", side: :outside, leaf: 2, step: 1 },
      Panel { name: "Inside middle", side: :inside, leaf: 1, step: 2 },
      Panel { name: "Inside right", side: :inside, leaf: 2, step: 2 },
      Panel { name: "Back", side: :outside, leaf: 1, step: 3 },
    ]
    :zigzag => [
      Panel { name: "Cover", side: :outside, leaf: 0, step: 0 },
      Panel { name: "Inside left", side: :inside, leaf: 0, step: 1 },
      Panel { name: "Inside middle", side: :inside, leaf: 1, step: 1 },
      Panel { name: "Back", side: :inside, leaf: 2, step: 2 },
      Panel { name: "Outside left", side: :outside, leaf: 2, step: 3 },
      Panel { name: "Outside middle", side: :outside, leaf: 1, step: 3 },
    ]
    :gate => [
      Panel { name: "Cover", side: :outside, leaf: 1, step: 0 },
      Panel { name: "Left door", side: :outside, leaf: 0, step: 1 },
      Panel { name: "Right door", side: :outside, leaf: 3, step: 1 },
      Panel { name: "Far left", side: :inside, leaf: 0, step: 2 },
      Panel { name: "Center left", side: :inside, leaf: 1, step: 2 },
      Panel { name: "Center right", side: :inside, leaf: 2, step: 2 },
      Panel { name: "Far right", side: :inside, leaf: 3, step: 2 },
      Panel { name: "Back", side: :outside, leaf: 2, step: 3 },
    ]
  }
}

// Each side of each leaf has exactly one panel.
claim every fold: Fold {
  every side: Side {
    every leaf in 0..fold.leaves {
      fold.panels().count(panel => panel.side == side and panel.leaf == leaf) == 1
    }
  }
}

// Whether a leaf ends up inside another crease.
pub table is_tucked(fold: Fold, leaf: Int) -> Bool {
  :roll | 2      => true
  :gate | 0 or 3 => true
  _     | _      => false
}

// The width of each leaf. What doesn't divide evenly goes to the cover, so that it hides the rest.
pub fn leaf_widths(fold: Fold, sheet_width: SheetLength, tuck: Tuck) -> List<Int> {
  claim never panics
  claim result.size == fold.leaves
  claim result.sum() == sheet_width
  claim every width in result { width >= sheet_width / 5 }
  claim every width in result { width <= result[fold.panels()[0].leaf] }
  claim every inner in 0..result.size {
    every outer in 0..result.size {
      if is_tucked(fold, inner) and not is_tucked(fold, outer) {
        tuck <= result[outer] - result[inner] <= tuck + 2
      }
    }
  }

  match fold {
    :half => [sheet_width - sheet_width / 2, sheet_width / 2]
    :roll => {
      full = (sheet_width + tuck).ceil_div(3)
      [full, full, sheet_width - 2 * full]
    }
    :zigzag => {
      third = sheet_width / 3
      [sheet_width - 2 * third, third, third]
    }
    :gate => {
      door = (sheet_width - 2 * tuck) / 4
      middle = sheet_width - 2 * door
      [door, middle - middle / 2, middle / 2, door]
    }
  }
}

expect leaf_widths(:half, 2970, 20) == [1485, 1485]
expect leaf_widths(:roll, 2970, 20) == [997, 997, 976]
expect leaf_widths(:zigzag, 2794, 20) == [932, 931, 931]
expect leaf_widths(:gate, 2794, 30) == [683, 714, 714, 683]
