// Gives every block its place on the sheet. The editor, the preview, the printout and the coupon
// check all work from this one layout.
import ./area { Area }
import ./blocks { Block }
import ./designs
import ./flyer { Flyer, Item, cover }
import ./folds { Fold, Side }
import ./fonts { Font }
import ./pen { Art, Line }
import ./sheet { Sheet }

// This keeps words away from the creases, and from the edges that a printer can't reach.
pub const margin = 85
const gap = 60

// Below this zoom, the smallest type is less than about 7 points.
const readable_zoom = 63

pub data Placed {
  key id: Int,
  panel: Int,
  side: Side,
  block: Block,
  frame: Area,
  zoom: Int,
  art: Art,
}

// Where one of this block's lines is on its side of the sheet.
pub fn Placed.area_of(self, line: Line) -> Area {
  Area { ..line.area, x: @frame.x + line.area.x, y: @frame.y + line.area.y }
}

pub fn room_on(flat: Sheet, panel: Int) -> Area { flat.panel_area(panel).grown(-margin) }

spec fn is_above(upper: Area, lower: Area) -> Bool { upper.y + upper.height <= lower.y }

spec fn are_in_order(frames: [Area]) -> Bool {
  every later in 0..frames.size {
    every earlier in 0..later { is_above(frames[earlier], frames[later]) }
  }
}

pub fn lay_out(source: Flyer) -> List<Placed> {
  // Every block is placed once, on the right side of the paper and inside its own panel's margins.
  claim result.size == source.items.size
  claim every at, item in source.items {
    result[at].id == item.id and result[at].block == item.block and result[at].panel == item.panel
  }

  claim every placed in result { placed.side == source.fold.panels()[placed.panel].side }
  claim every placed in result { room_on(source.sheet(), placed.panel).contains(placed.frame) }

  // A panel's blocks run down it in the owner's order.
  claim every later in 0..result.size {
    every earlier in 0..later {
      if result[earlier].panel == result[later].panel {
        is_above(result[earlier].frame, result[later].frame)
      }
    }
  }

  headings = source.theme.headings
  var columns = List<Column>()
  for panel in 0..source.fold.panel_count() {
    contents = source.items_on(panel).map(item => item.block)
    columns.push(fit(contents, room_on(source.sheet(), panel), headings))
  }

  var all = List<Placed>()
  for at, item in source.items {
    invariant all.size == at
    invariant every done in 0..at {
      all[done].frame == columns[source.items[done].panel].frames[rank(source.items, done)]
    }

    zoom = columns[item.panel].zoom
    frame = columns[item.panel].frames[rank(source.items, at)]
    side = source.fold.panels()[item.panel].side
    art = designs.draw(item.block, frame.width, zoom, headings)
    all.push(Placed { id: item.id, panel: item.panel, side, block: item.block, frame, zoom, art })
  }

  prove every later in 0..all.size {
    every earlier in 0..later {
      if source.items[earlier].panel == source.items[later].panel {
        rank(source.items, earlier) < rank(source.items, later)
      }
    }
  } by {
    ranks_rise(source.items, earlier, later)
  }

  all
}

// How many blocks are above this one on its panel.
fn rank(items: [Item], at: Int) -> Int {
  require 0 <= at < items.size

  items[..at].count(above => above.panel == items[at].panel)
}

proof fn ranks_rise(items: [Item], earlier: Int, later: Int) {
  require 0 <= earlier < later < items.size
  claim if items[earlier].panel == items[later].panel { rank(items, earlier) < rank(items, later) }
}

// No block is printed over another, whichever panels they're on.
pub proof fn blocks_are_apart(source: Flyer, earlier: Int, later: Int) {
  require 0 <= earlier < later < source.items.size
  claim if lay_out(source) returns all {
    all[earlier].side != all[later].side or not all[earlier].frame.overlaps(all[later].frame)
  }

  (one, other) = (source.items[earlier].panel, source.items[later].panel)
  if one != other { sheet.panels_are_apart(source.sheet(), one, other) }
}

// The panels whose type had to shrink so far that it's hard to read.
pub fn crowded_panels(all: [Placed]) -> List<Int> {
  var panels = List<Int>()
  for placed in all {
    if placed.zoom < readable_zoom and not panels.has(placed.panel) { panels.push(placed.panel) }
  }

  panels
}

// The panel that has the least on it. The cover counts only while it's bare.
pub fn emptiest_panel(fold: Fold, all: [Placed]) -> Int {
  loads = List.filled_by(fold.panel_count(), panel => {
    (all.sum(placed => if placed.panel == panel { placed.art.height } else { 0 }), panel)
  })

  if loads[cover].0 == 0 { cover } else { loads[cover + 1..].sorted()[0].1 }
}

data Column { zoom: Int, frames: List<Area> }

// A panel that's too full shrinks its type, and never drops a block. Spare room goes to pictures
// first, and then to the gaps.
fn fit(contents: [Block], room: Area, headings: Font) -> Column {
  claim every frame in result.frames { room.contains(frame) }
  claim are_in_order(result.frames)

  // A full panel's smaller type may leave every word whole, and then nothing has to make room.
  var setting = largest_setting(contents, room, headings, makes_room: false)
  if setting.arts.any(art => art.is_chopped) { setting = largest_setting(contents, room, headings) }

  var heights = setting.arts.map(art => art.height)
  spare = max(0, room.height - heights.sum() - 2 * gap * contents.size)
  pictures = contents.count(block => block.kind == :picture)
  for at, block in contents {
    if block.kind == :picture {
      heights[at] = min(heights[at] + spare / pictures, room.width)
    }
  }

  Column { zoom: setting.zoom, frames: stack(heights, room) }
}

// A panel's blocks, drawn at one zoom.
data Setting { zoom: Int, arts: List<Art> }

fn Setting.height(self) -> Int {
  @arts.sum(art => art.height) + (@arts.size - 1) * gap * @zoom / 100
}

fn setting_at(
  zoom: Int,
  contents: [Block],
  width: Int,
  headings: Font,
  makes_room: Bool,
) -> Setting {
  arts = contents.map(block => designs.draw(block, width, zoom, headings, makes_room: makes_room))
  Setting { zoom, arts }
}

fn largest_setting(
  contents: [Block],
  room: Area,
  headings: Font,
  makes_room: Bool = true,
) -> Setting {
  full_size = setting_at(100, contents, room.width, headings, makes_room)
  if full_size.height() <= room.height { return full_size }

  var fitting = 0, too_large = 100
  while too_large - fitting > 1 {
    zoom = (fitting + too_large) / 2
    height = setting_at(zoom, contents, room.width, headings, makes_room).height()
    if height <= room.height { fitting = zoom } else { too_large = zoom }
  }

  setting_at(fitting, contents, room.width, headings, makes_room)
}

// Stacks frames in the middle of `room`, with equal gaps between them.
fn stack(heights: [Int], room: Area) -> List<Area> {
  require room.height >= 0
  claim every frame in result { room.contains(frame) }
  claim are_in_order(result)

  spare = max(0, room.height - heights.sum())
  gaps = max(0, heights.size - 1)
  between = min(spare / max(1, gaps), 2 * gap)

  var frames = List<Area>(), y = room.y + (spare - between * gaps) / 2
  for height in heights {
    frame = Area { ..room, y, height: height.clamp(0, room.bottom() - y) }
    frames.push(frame)
    y = min(frame.bottom() + between, room.bottom())
  }

  frames
}
