// Gives every block its place on the sheet. The editor, the preview, the printout and the coupon
// check all work from this one layout.
import ./area { Area }
import ./blocks { Block }
import ./designs
import ./flyer { Flyer, Item, cover }
import ./folds { Side }
import ./fonts { Font }
import ./pen { Art, Line }
import ./sheet { Sheet }

// This keeps words away from the creases, and from the edges that a printer can't reach.
pub const margin = 85
const gap = 60
const widest_gap = 2 * gap

pub data Placed {
  key id: Int,
  panel: Int,
  side: Side,
  block: Block,
  frame: Area,
  zoom: Int,
  art: Art,
}

// Where one of this block's lines is on its side of the sheet.
pub fn Placed.area_of(self, line: Line) -> Area {
  Area { ..line.area, x: @frame.x + line.area.x, y: @frame.y + line.area.y }
}

// Where her own picture is on its side of the sheet, if that's what this block shows.
pub fn Placed.picture_area(self) -> Area? {
  claim (result is none) == (@block.image() is none)

  // It's in its own proportions, inside its frame, and centered across it to the nearest unit.
  claim if result is some(area) and @block.image() is some(image) and @frame.width >= 0 {
    image.has_shape(area.width, area.height)
      and @frame.contains(area)
      and 0 <= (@frame.right() - area.right()) - (area.x - @frame.x) <= 1
  }

  (width, height) = (try @block.image()).fitted(@block.size.width_in(@frame.width), @frame.height)
  x = @frame.x + (@frame.width - width) / 2
  Area { x, y: @frame.y + (@frame.height - height) / 2, width, height }
}

pub fn room_on(flat: Sheet, panel: Int) -> Area {
  require 0 <= panel < flat.fold.panel_count()

  claim never panics

  // It's all of the panel but 8.5 mm at each edge.
  spec whole = flat.panel_area(panel)
  claim result.x == whole.x + 85 and result.width == whole.width - 2 * 85
  claim result.y == 85 and result.height == flat.paper.height - 2 * 85

  flat.panel_area(panel).grown(-margin)
}

spec fn is_inside(inner: Area, outer: Area) -> Bool {
  opaque
  outer.x <= inner.x
    and inner.x + inner.width <= outer.x + outer.width
    and outer.y <= inner.y
    and inner.y + inner.height <= outer.y + outer.height
}

spec fn is_above(upper: Area, lower: Area) -> Bool { upper.y + upper.height <= lower.y }

spec fn are_in_order(frames: [Area]) -> Bool {
  every later in 0..frames.size {
    every earlier in 0..later { is_above(frames[earlier], frames[later]) }
  }
}

spec fn is_drawn(
  art: Art,
  block: Block,
  width: Int,
  zoom: Int,
  headings: Font,
  makes_room: Bool,
) -> Bool {
  zoom >= 0
    and designs.draw(block, width, zoom, headings, makes_room: makes_room) returns _
    and identical(art, designs.draw(block, width, zoom, headings, makes_room: makes_room))
}

// A trial drawing counts too, if it left every word whole.
spec fn is_drawing_of(art: Art, block: Block, width: Int, zoom: Int, headings: Font) -> Bool {
  opaque
  is_drawn(art, block, width, zoom, headings, true)
    or (is_drawn(art, block, width, zoom, headings, false) and not art.is_chopped)
}

// Whether every line is between the top and the foot of a frame this tall.
spec fn has_room_for(height: Int, art: Art) -> Bool {
  opaque
  every line in art.lines {
    0 <= line.area.y and line.area.y + line.area.height <= height
  }
}

// With the flyer's switch on, the first block of each panel but the cover starts 8.5 mm from the
// top, unless it's kept at the foot. If any block of a panel is, the last ends 8.5 mm from the
// bottom.
spec fn obeys_switches(source: Flyer, at: Int, frame: Area) -> Bool {
  opaque
  item = source.items.get(at) else return false
  is_first = source.items[..at].all(other => other.panel != item.panel)
  is_last = source.items[at + 1..].all(other => other.panel != item.panel)
  rises = source.starts_at_top and item.panel != cover and not item.block.is_kept_at_foot
  drops = source.items.any(other => other.panel == item.panel and other.block.is_kept_at_foot)
  (if is_first and rises { frame.y == 85 })
    and (if is_last and drops { frame.y + frame.height == source.paper.height - 85 })
}

pub fn lay_out(source: Flyer) -> List<Placed> {
  // Every block is placed once, on the right side of the paper and inside its own panel's margins.
  claim result.size == source.items.size
  claim every at, item in source.items {
    result[at].id == item.id and result[at].block == item.block and result[at].panel == item.panel
  }

  claim every placed in result { placed.side == source.fold.panels()[placed.panel].side }
  claim every placed in result {
    is_inside(placed.frame, room_on(source.sheet(), placed.panel))
  }

  claim every placed in result {
    placed.frame.width == room_on(source.sheet(), placed.panel).width
  }

  // A panel's blocks run down it in the owner's order.
  claim every later in 0..result.size {
    every earlier in 0..later {
      if result[earlier].panel == result[later].panel {
        is_above(result[earlier].frame, result[later].frame)
      }
    }
  }

  // Each is drawn for the width of its frame, and that's tall enough, however full the panel is.
  claim every placed in result {
    is_drawing_of(placed.art, placed.block, placed.frame.width, placed.zoom, source.theme.headings)
  }

  claim every placed in result { has_room_for(placed.frame.height, placed.art) }

  // The switches take a panel's blocks all the way to its margins.
  claim every at, placed in result { obeys_switches(source, at, placed.frame) }

  headings = source.theme.headings
  var columns = List<Column>()
  for panel in 0..source.fold.panel_count() {
    invariant columns.size == panel
    invariant every done, column in columns { column.is_for(source, done) }

    contents = source.items_on(panel).map(item => item.block)
    room = room_on(source.sheet(), panel)
    var column = fit(contents, room, headings)
    column.frames = slide(column.frames, contents, room, source.is_set_from_top(panel))
    columns.push(column)
  }

  var all = List<Placed>()
  for at, item in source.items {
    invariant all.size == at
    invariant every done in 0..at {
      all[done].frame == columns[source.items[done].panel].frames[rank(source.items, done)]
    }

    invariant every done, placed in all { obeys_switches(source, done, placed.frame) }

    column = columns[item.panel]
    row = rank(source.items, at)
    (zoom, frame, art) = (column.zoom, column.frames[row], column.arts[row])
    proof rank_finds_it(source.items, at, item.panel)
    proof its_row_obeys_switches(source, column, at)

    // This row is the item's own, so what holds for its column holds for it.
    prove is_inside(frame, room_on(source.sheet(), item.panel))
      and frame.width == room_on(source.sheet(), item.panel).width
      and is_drawing_of(art, item.block, frame.width, zoom, headings)
      and has_room_for(frame.height, art)
    side = source.fold.panels()[item.panel].side
    all.push(Placed { id: item.id, panel: item.panel, side, block: item.block, frame, zoom, art })
  }

  prove every later in 0..all.size {
    every earlier in 0..later {
      if source.items[earlier].panel == source.items[later].panel {
        rank(source.items, earlier) < rank(source.items, later)
      }
    }
  } by {
    ranks_rise(source.items, earlier, later)
  }

  all
}

// How many blocks are above this one on its panel.
fn rank(items: [Item], at: Int) -> Int {
  require 0 <= at < items.size

  items[..at].count(above => above.panel == items[at].panel)
}

proof fn rank_finds_it(items: [Item], at: Int, panel: Int) {
  require 0 <= at < items.size and items[at].panel == panel

  spec on_panel = items.filter(item => item.panel == panel)
  claim rank(items, at) < on_panel.size and identical(on_panel[rank(items, at)], items[at])
}

proof fn its_row_obeys_switches(source: Flyer, column: Column, at: Int) {
  require 0 <= at < source.items.size and column.is_for(source, source.items[at].panel)
  claim column.frames.get(rank(source.items, at)) is some(frame)
    and obeys_switches(source, at, frame)

  (items, panel) = (source.items, source.items[at].panel)
  rank_finds_it(items, at, panel)

  // The first and last of a panel's items have its column's first and last rows.
  prove if items[..at].all(other => other.panel != panel) { rank(items, at) == 0 }
  prove if items[at + 1..].all(other => other.panel != panel) {
    rank(items, at) == column.frames.size - 1
  }
}

proof fn ranks_rise(items: [Item], earlier: Int, later: Int) {
  require 0 <= earlier < later < items.size
  claim if items[earlier].panel == items[later].panel { rank(items, earlier) < rank(items, later) }
}

// No block is printed over another, whichever panels they're on.
pub proof fn blocks_are_apart(source: Flyer, earlier: Int, later: Int) {
  require 0 <= earlier < later < source.items.size
  claim if lay_out(source) returns all {
    all[earlier].side != all[later].side or not all[earlier].frame.overlaps(all[later].frame)
  }

  (one, other) = (source.items[earlier].panel, source.items[later].panel)
  if one != other { sheet.panels_are_apart(source.sheet(), one, other) }
}

// Her picture is in its own proportions, inside its panel's margins and centered between them.
pub proof fn a_picture_keeps_its_place(source: Flyer, at: Int) {
  require 0 <= at < source.items.size

  spec room = room_on(source.sheet(), source.items[at].panel)
  claim if lay_out(source) returns all {
    if source.items[at].block.image() is some(image) and all[at].picture_area() returns found {
      found is some(area)
        and image.has_shape(area.width, area.height)
        and room.contains(area)
        and 0 <= (room.right() - area.right()) - (area.x - room.x) <= 1
    }
  }
}

// It's off every other block's frame, and so off every other picture too.
pub proof fn a_picture_covers_nothing(source: Flyer, at: Int, other: Int) {
  require 0 <= at < source.items.size and 0 <= other < source.items.size and at != other
  claim if lay_out(source) returns all {
    if all[at].picture_area() returns found {
      if found is some(area) {
        all[at].side != all[other].side or not area.overlaps(all[other].frame)
      }
    }
  }

  blocks_are_apart(source, min(at, other), max(at, other))
}

// The drawings that were measured are the ones that are printed.
data Column { zoom: Int, arts: List<Art>, frames: List<Area> }

// All that `fit` and `slide` say of a column, for one of a flyer's panels.
spec fn Column.is_for(self, source: Flyer, panel: Int) -> Bool {
  opaque
  items = source.items.filter(item => item.panel == panel)
  0 <= panel < source.fold.panel_count()
    and @arts.size == items.size
    and @frames.size == items.size
    and are_in_order(@frames)
    and reaches_margins(
      @frames,
      items.map(item => item.block),
      room_on(source.sheet(), panel),
      source.starts_at_top and panel != cover,
    )
    and every row, item in items {
      is_inside(@frames[row], room_on(source.sheet(), panel))
        and @frames[row].width == room_on(source.sheet(), panel).width
        and is_drawing_of(@arts[row], item.block, @frames[row].width, @zoom, source.theme.headings)
        and has_room_for(@frames[row].height, @arts[row])
    }
}

// A panel that's too full shrinks its type, and never drops a block. The type is sized with every
// picture at its least. Spare room goes to her own pictures first, then to drawings, and then to
// the gaps.
fn fit(contents: [Block], room: Area, headings: Font) -> Column {
  require room.width >= 0 and room.height >= 0
  claim every frame in result.frames { is_inside(frame, room) and frame.width == room.width }
  claim are_in_order(result.frames)
  claim result.arts.size == contents.size and result.frames.size == contents.size
  claim every at, block in contents {
    is_drawing_of(result.arts[at], block, result.frames[at].width, result.zoom, headings)
  }

  claim every at, art in result.arts { has_room_for(result.frames[at].height, art) }

  // A full panel's smaller type may leave every word whole, and then nothing has to make room.
  var setting = largest_setting(contents, room, headings, makes_room: false)
  if setting.arts.any(art => art.is_chopped) { setting = largest_setting(contents, room, headings) }

  var heights = setting.arts.map(art => art.height)
  if setting.zoom == 100 { heights = grow_own_pictures(contents, heights, room) }
  heights = grow_drawings(contents, heights, room)
  Column { zoom: setting.zoom, arts: setting.arts, frames: stack(heights, room) }
}

// Gives her pictures their full heights, or else the largest share of those that there's room for.
fn grow_own_pictures(contents: [Block], heights: [Int], room: Area) -> List<Int> {
  proved require heights.size == contents.size and heights.sum() <= room.height
  proved require every height in heights { height >= 0 }
  claim result.size == heights.size and result.sum() <= room.height
  claim every at, height in heights { result[at] >= height }
  claim every at, block in contents { block.kind == :picture or result[at] == heights[at] }

  full = contents.map(block => designs.full_picture_height(block, room.width) else 0)
  tallest = full.max() else 0

  // A share is counted in the tallest one's units, so a step changes no picture by more than one.
  var grown: List<Int> = heights, share = 0, too_large = tallest + 1
  while too_large - share > 1 {
    middle = (share + too_large) / 2
    tried = List.filled_by(heights.size, at => max(heights[at], full[at] * middle / tallest))
    if tried.sum() + gap * (tried.size - 1) <= room.height {
      (grown, share) = (tried, middle)
    } else {
      too_large = middle
    }
  }

  grown
}

// Shares the spare room among the drawings, until they're square.
fn grow_drawings(contents: [Block], heights: [Int], room: Area) -> List<Int> {
  proved require heights.size == contents.size and heights.sum() <= room.height
  proved require room.width >= 0 and every height in heights { height >= 0 }
  claim result.size == heights.size and result.sum() <= room.height
  claim every height in result { height >= 0 }
  claim every at, block in contents { block.is_drawing() or result[at] == heights[at] }

  spare = max(0, room.height - heights.sum() - 2 * gap * contents.size)
  share = spare / max(1, contents.count(block => block.is_drawing()))

  var grown = List<Int>()
  for at, block in contents {
    invariant grown.size == at
    invariant grown.sum()
      <= heights[..at].sum() + share * contents[..at].count(other => other.is_drawing())

    grown.push(if block.is_drawing() { min(heights[at] + share, room.width) } else { heights[at] })
  }

  grown
}

// A panel's blocks, drawn at one zoom.
data Setting { zoom: Int, arts: List<Art> }

fn Setting.height(self) -> Int {
  @arts.sum(art => art.height) + (@arts.size - 1) * gap * @zoom / 100
}

spec fn Setting.is_of(
  self,
  contents: [Block],
  width: Int,
  headings: Font,
  makes_room: Bool,
) -> Bool {
  @arts.size == contents.size and every at, block in contents {
    is_drawn(@arts[at], block, width, @zoom, headings, makes_room)
  }
}

fn setting_at(
  zoom: Int,
  contents: [Block],
  width: Int,
  headings: Font,
  makes_room: Bool,
) -> Setting {
  claim result.zoom == zoom and result.is_of(contents, width, headings, makes_room)
  claim if zoom == 0 { result.arts.sum(art => art.height) == 0 }

  var arts = List<Art>()
  for block in contents {
    arts.push(designs.draw(block, width, zoom, headings, makes_room: makes_room))
  }

  Setting { zoom, arts }
}

fn largest_setting(
  contents: [Block],
  room: Area,
  headings: Font,
  makes_room: Bool = true,
) -> Setting {
  require room.height >= 0
  claim result.is_of(contents, room.width, headings, makes_room)
  claim result.arts.sum(art => art.height) <= room.height

  full_size = setting_at(100, contents, room.width, headings, makes_room)
  if full_size.height() <= room.height { return full_size }

  var fitting = setting_at(0, contents, room.width, headings, makes_room), too_large = 100
  while too_large - fitting.zoom > 1 {
    tried = setting_at((fitting.zoom + too_large) / 2, contents, room.width, headings, makes_room)
    if tried.height() <= room.height { fitting = tried } else { too_large = tried.zoom }
  }

  fitting
}

// Stacks frames in the middle of `room`, with equal gaps between them.
fn stack(heights: [Int], room: Area) -> List<Area> {
  require room.height >= 0
  claim every frame in result { is_inside(frame, room) }
  claim are_in_order(result)
  claim result.size == heights.size and every frame in result { frame.width == room.width }

  // If they all fit, none is cut short.
  spec all_fit = heights.sum() <= room.height and every height in heights { height >= 0 }
  claim if all_fit {
    every at, height in heights { result[at].height == height }
  }

  spare = max(0, room.height - heights.sum())
  gaps = max(0, heights.size - 1)
  between = min(spare / max(1, gaps), widest_gap)

  var frames = List<Area>(), y = room.y + (spare - between * gaps) / 2
  for at, height in heights {
    invariant if all_fit {
      (every done in 0..at { frames[done].height == heights[done] })
        and (at == heights.size
          or y + heights[at..].sum() + between * (gaps - at) <= room.y + room.height)
    }

    frame = Area { ..room, y, height: height.clamp(0, room.bottom() - y) }
    frames.push(frame)
    y = min(frame.bottom() + between, room.bottom())
  }

  frames
}

spec fn reaches_margins(frames: [Area], contents: [Block], room: Area, is_from_top: Bool) -> Bool {
  frames.size == contents.size and every at, block in contents {
    if block.is_kept_at_foot {
      frames[frames.size - 1].y + frames[frames.size - 1].height == room.y + room.height
    } else {
      if at == 0 and is_from_top { frames[0].y == room.y }
    }
  }
}

// Moves a panel's frames into the room that's left above and below them. A block that's kept at the
// foot takes those below it along. This comes after `fit`, so it can't change any block's size.
fn slide(frames: [Area], contents: [Block], room: Area, is_from_top: Bool) -> List<Area> {
  proved require frames.size == contents.size and are_in_order(frames)
  proved require every frame in frames { is_inside(frame, room) and frame.height >= 0 }
  claim result.size == frames.size and are_in_order(result)
  claim every at, frame in frames {
    result[at] == Area { ..frame, y: result[at].y } and is_inside(result[at], room)
  }

  claim reaches_margins(result, contents, room, is_from_top)

  // A block that's above all those that are kept at the foot moves only for the flyer's switch.
  claim every at, frame in frames {
    if not is_from_top and every above in 0..=at { not contents[above].is_kept_at_foot } {
      result[at] == frame
    }
  }

  // Every gap stays as it was, but for the one above the first block that's kept at the foot.
  claim every at in 1..frames.size {
    spec is_first_kept = contents[at].is_kept_at_foot
      and every above in 0..at { not contents[above].is_kept_at_foot }
    is_first_kept or result[at].y - result[at - 1].y == frames[at].y - frames[at - 1].y
  }

  if frames.is_empty() { return [] }
  rise = if is_from_top { frames[0].y - room.y } else { 0 }
  drop = room.bottom() - frames[frames.size - 1].bottom()
  first_kept = contents.find_where(block => block.is_kept_at_foot) else frames.size
  List.filled_by(frames.size, at => {
    Area {
      ..frames[at],
      y: if at < first_kept { frames[at].y - rise } else { frames[at].y + drop },
    }
  })
}

// The gap between one panel's blocks, leaving out the room above any that's kept at the foot.
pub fn spacing(column: [Placed]) -> Int {
  if column.size < 2 { return 0 }
  var least = widest_gap
  for at in 1..column.size {
    least = min(least, column[at].frame.y - column[at - 1].frame.bottom())
  }

  least
}
