// Where each panel is printed on the two sides of a sheet.
import ./area { Area }
import ./folds { Fold, Side }
import ./paper { Paper, Weight }

pub data Sheet { fold: Fold, paper: Paper = :a4, weight: Weight = :office }

pub fn Sheet.widths(self) -> List<Int> { folds.leaf_widths(@fold, @paper.width, @weight.tuck) }

// The same piece of paper as `area`, seen from the other side. The sheet turns over like a page.
pub fn Sheet.behind(self, area: Area) -> Area { Area { ..area, x: @paper.width - area.right() } }

pub fn Sheet.leaf_area(self, side: Side, leaf: Int) -> Area {
  widths = @widths()
  inside = Area { x: widths[..leaf].sum(), y: 0, width: widths[leaf], height: @paper.height }
  if side == :inside { inside } else { @behind(inside) }
}

pub fn Sheet.panel_area(self, number: Int) -> Area {
  require 0 <= number < @fold.panel_count()
  claim never panics

  // A panel is on the paper, and as tall as it.
  claim 0 <= result.x and result.x + result.width <= @paper.width
  claim result.y == 0 and result.height == @paper.height
  claim result.width >= @paper.width / 5

  panel = @fold.panels()[number]
  @leaf_area(panel.side, panel.leaf)
}

// The numbers of the panels on one side, from left to right.
pub fn Sheet.panels_on(self, side: Side) -> List<Int> {
  var numbers = List<Int>()
  for number, panel in @fold.panels() {
    if panel.side == side { numbers.push(number) }
  }

  numbers.sorted_by(number => @panel_area(number).x)
}

fn Sheet.is_tiled(self, side: Side) -> Bool {
  var edge = 0
  for number in @panels_on(side) {
    area = @panel_area(number)
    if area.x != edge { return false }
    edge = area.right()
  }

  edge == @paper.width
}

// There are few enough sheets that the build can try them all, and a claim can use what it found.
pub const all: List<Sheet> = Fold.all.flat_map(fold => {
  Paper.all.flat_map(size => Weight.all.map(weight => Sheet { fold, paper: size, weight }))
})

const tiled: List<Sheet> = all.filter(sheet => Side.all.all(side => sheet.is_tiled(side)))

// On both sides, the panels run from one edge of the sheet to the other, with no gap or overlap.
claim every sheet: Sheet { tiled.has(sheet) }

pub proof fn panels_are_apart(flat: Sheet, one: Int, other: Int) {
  require 0 <= one < other < flat.fold.panel_count()
  claim if flat.fold.panels()[one].side == flat.fold.panels()[other].side {
    not flat.panel_area(one).overlaps(flat.panel_area(other))
  }
}

test "a roll fold's outside reads flap, back, cover" {
  sheet = Sheet { fold: :roll }
  expect sheet.panels_on(:outside) == [2, 5, 0]
  expect sheet.panels_on(:inside) == [1, 3, 4]
  expect sheet.panel_area(2) == Area { x: 0, y: 0, width: 976, height: 2100 }
  expect sheet.panel_area(0) == Area { x: 1973, y: 0, width: 997, height: 2100 }
  expect sheet.panel_area(4) == Area { x: 1994, y: 0, width: 976, height: 2100 }
}
