// Folds a sheet as hands would, one crease at a time, to find where each leaf ends up.
//
// The animation and the folding instructions follow these creases. The claims at the end fold every
// sheet by them, and compare what can be seen with the order of panels in folds.stet.
import ./folds { Fold, Side }
import ./sheet { Sheet }

pub type Wing = left | right

// A valley brings two inside panels face to face, and a mountain two outside ones.
pub type Bend = valley | mountain

// `hinge` is how many leaves are to the left of the crease, and `wing` is the part that moves.
// `step` is the customer's move that opens it.
pub data Crease { hinge: Int, wing: Wing, bend: Bend, step: Int }

// The creases in the order that they're made.
pub fn creases(fold: Fold) -> List<Crease> {
  match fold {
    :half => [Crease { hinge: 1, wing: :left, bend: :valley, step: 1 }]
    :roll => [
      Crease { hinge: 2, wing: :right, bend: :valley, step: 2 },
      Crease { hinge: 1, wing: :left, bend: :valley, step: 1 },
    ]
    :zigzag => [
      Crease { hinge: 2, wing: :right, bend: :mountain, step: 2 },
      Crease { hinge: 1, wing: :left, bend: :valley, step: 1 },
    ]
    :gate => [
      Crease { hinge: 1, wing: :left, bend: :valley, step: 2 },
      Crease { hinge: 3, wing: :right, bend: :valley, step: 2 },
      Crease { hinge: 2, wing: :left, bend: :valley, step: 1 },
    ]
  }
}

pub fn Crease.moves(self, leaf: Int) -> Bool { (leaf < @hinge) == (@wing == :left) }

// What the customer does at each step. The last is always to turn the open sheet over.
pub fn steps(fold: Fold) -> List<Text> {
  match fold {
    :half => ["Pick it up", "Open the cover", "Turn it over"]
    :roll => ["Pick it up", "Open the cover", "Lift the flap", "Turn it over"]
    :zigzag => ["Pick it up", "Open the cover", "Pull it flat", "Turn it over"]
    :gate => ["Pick it up", "Open the cover", "Open the doors", "Turn it over"]
  }
}

pub fn last_step(fold: Fold) -> Int { steps(fold).size - 1 }

// A leaf as it lies on a table. A higher layer is nearer to the customer.
pub data Leaf { left: Int, right: Int, layer: Int, faces_up: Side }

// Swings a leaf over a line at `x`. Its layers before and after add up to `layer_sum`.
fn Leaf.flipped(self, x: Int, layer_sum: Int) -> Leaf {
  Leaf {
    left: 2 * x - @right,
    right: 2 * x - @left,
    layer: layer_sum - @layer,
    faces_up: if @faces_up == :inside { :outside } else { :inside },
  }
}

fn Crease.position(self, pile: [Leaf]) -> Int {
  leaf = pile[@hinge]
  if leaf.faces_up == :inside { leaf.left } else { leaf.right }
}

fn Crease.make(self, edit pile: List<Leaf>) {
  x = @position(pile)
  layers = pile.map(leaf => leaf.layer).sorted()
  layer_sum = match @bend {
    :valley => 2 * layers[layers.size - 1] + 1
    :mountain => 2 * layers[0] - 1
  }

  for index in 0..pile.size {
    if @moves(index) { pile[index] = pile[index].flipped(x, layer_sum) }
  }
}

// How each leaf lies once the customer has made `step` moves.
pub fn pile_at(flat: Sheet, step: Int) -> List<Leaf> {
  var pile = List.filled_by(flat.fold.leaves, index => {
    area = flat.leaf_area(:inside, index)
    Leaf { left: area.x, right: area.right(), layer: 0, faces_up: :inside }
  })

  for crease in creases(flat.fold) {
    if crease.step > step { crease.make(edit pile) }
  }

  if step == last_step(flat.fold) { pile.map(leaf => leaf.flipped(0, 0)) } else { pile }
}

// The leaves that show more than a strip of the width `sliver`, from left to right.
fn showing(pile: [Leaf], sliver: Int) -> List<(Int, Side)> {
  var found = List<(Int, Side)>()
  for index, leaf in pile {
    is_hidden = pile.any(other => {
      covered = min(leaf.right, other.right) - max(leaf.left, other.left)
      other.layer > leaf.layer and covered >= leaf.right - leaf.left - sliver
    })

    if not is_hidden { found.push((index, leaf.faces_up)) }
  }

  found.sorted_by(((index, _)) => pile[index].left)
}

fn shows_only_its_cover(flat: Sheet) -> Bool {
  cover = flat.fold.panels()[0]
  showing(pile_at(flat, 0), 0) == [(cover.leaf, cover.side)]
}

fn opens_in_order(flat: Sheet) -> Bool {
  var discovered = List<(Int, Side, Int)>()
  for step in 0..=last_step(flat.fold) {
    // The strip that shows beside a tucked flap doesn't count as seeing the panel under it.
    for (leaf, side) in showing(pile_at(flat, step), 2 * flat.weight.tuck) {
      is_new = discovered.all(seen => seen.0 != leaf or seen.1 != side)
      if is_new { discovered.push((leaf, side, step)) }
    }
  }

  discovered == flat.fold.panels().map(panel => (panel.leaf, panel.side, panel.step))
}

fn closes_flat(flat: Sheet) -> Bool {
  pile = pile_at(flat, 0)
  creases(flat.fold).all(crease => {
    x = crease.position(pile)
    (one, other) = (pile[crease.hinge - 1].layer, pile[crease.hinge].layer)
    wrapped = pile.filter(leaf => min(one, other) < leaf.layer < max(one, other))
    wrapped.all(leaf => max(leaf.left - x, x - leaf.right) >= flat.weight.tuck)
  })
}

const with_cover_outside: List<Sheet> = sheet.all.filter(shows_only_its_cover)
const opening_in_order: List<Sheet> = sheet.all.filter(opens_in_order)
const closing_flat: List<Sheet> = sheet.all.filter(closes_flat)

// From the front, a closed flyer shows its cover, and not even a sliver of anything else.
claim every flat: Sheet { with_cover_outside.has(flat) }

// Opening it shows every panel, in the order and at the step that the owner was promised.
claim every flat: Sheet { opening_in_order.has(flat) }

// No leaf buckles: one that's inside a crease stops short of it by at least the paper's tuck.
claim every flat: Sheet { closing_flat.has(flat) }

test "a closed roll fold has its flap between the back and the cover" {
  expect pile_at(Sheet { fold: :roll }, 0) == [
    Leaf { left: 997, right: 1994, layer: 3, faces_up: :outside },
    Leaf { left: 997, right: 1994, layer: 0, faces_up: :inside },
    Leaf { left: 1018, right: 1994, layer: 1, faces_up: :outside },
  ]
}

test "the panel called Back is underneath a closed flyer" (flat: Sheet) {
  back = flat.fold.panels().first_where(panel => panel.name == "Back") else panic("it has no back")
  turned = pile_at(flat, 0).map(leaf => leaf.flipped(0, 0))
  expect showing(turned, 2) == [(back.leaf, back.side)]
}
