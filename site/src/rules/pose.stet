// Where each leaf is in the air, at any moment while a flyer is being opened.
import ./folding { Crease }
import ./sheet { Sheet }

// Paper remembers its creases, so an open one keeps a bend, and a closed cover stands ajar.
const open_bend = 18.0
const cover_bend = 172.0

// Leaves that lie on each other are held this far apart, so that a browser can tell which is on
// top.
const layer_gap = 3.0

const radians_per_degree = 3.141592653589793 / 180.0

// A leaf seen from above. It begins at `x` and `z`, where z points to the viewer, and runs on at
// `angle` degrees. At 0 it runs to the right, with its inside facing the viewer.
pub data Pose { x: F64, z: F64, angle: F64 }

// How far the leaf is turned from facing the viewer, from 0 to 1.
pub fn Pose.slant(self) -> F64 { (@angle * radians_per_degree).sin().abs() }

// `progress` counts the customer's steps, so 1.5 is halfway through the second.
pub fn poses(flat: Sheet, progress: F64) -> List<Pose> {
  var found = List<Pose>(), x = 0.0, z = 0.0, left = 0.0, right = 0.0, nearest = 0.0
  for leaf, width in flat.widths() {
    angle = angle_of(flat, leaf, progress)
    found.push(Pose { x, z: z + layer_of(flat, leaf, progress) * layer_gap, angle })
    x += F64(width) * (angle * radians_per_degree).cos()
    z += F64(width) * (angle * radians_per_degree).sin()
    (left, right, nearest) = (min(left, x), max(right, x), max(nearest, z))
  }

  // This keeps the flyer in the middle of the stage, and stops it from looming out of it.
  found.map(pose => Pose { ..pose, x: pose.x - (left + right) / 2.0, z: pose.z - nearest })
}

fn share_done(step: Int, progress: F64) -> F64 { (progress - F64(step - 1)).clamp(0.0, 1.0) }

fn blend(from: F64, to: F64, share: F64) -> F64 { from + (to - from) * share }

fn swing(crease: Crease, progress: F64) -> F64 {
  closed = if crease.step == 1 { cover_bend } else { 180.0 }
  bend = blend(closed, open_bend, share_done(crease.step, progress))
  if (crease.wing == :right) == (crease.bend == :valley) { bend } else { -bend }
}

fn angle_of(flat: Sheet, leaf: Int, progress: F64) -> F64 {
  var angle = 180.0 * share_done(folding.last_step(flat.fold), progress)
  for crease in folding.creases(flat.fold) {
    if crease.moves(leaf) { angle += swing(crease, progress) }
  }

  angle
}

fn layer_of(flat: Sheet, leaf: Int, progress: F64) -> F64 {
  step = progress.ceil().to_int_clamped(1, folding.last_step(flat.fold))
  before = folding.pile_at(flat, step - 1)[leaf].layer
  after = folding.pile_at(flat, step)[leaf].layer
  blend(F64(before), F64(after), share_done(step, progress))
}

test "each panel faces the viewer at the step that reveals it" (flat: Sheet) {
  for panel in flat.fold.panels() {
    facing = (poses(flat, F64(panel.step))[panel.leaf].angle * radians_per_degree).cos()
    expect if panel.side == :inside { facing > 0.8 } else { facing < -0.8 }
  }
}
