// Gives every block its place on the sheet. The editor, the preview, the printout and the coupon
// check all work from this one layout. Each panel's column is worked out in fitting.stet.
import ./area { Area }
import ./blocks { Block }
import ./fitting {
  Column, are_in_order, has_room_for, is_above, is_drawing_of, is_inside, reaches_margins,
}
import ./flyer { Flyer, Item, cover }
import ./folds { Side }
import ./pen { Art, Line }
import ./sheet { Sheet }

// This keeps words away from the creases, and from the edges that a printer can't reach.
pub const margin = 85

pub data Placed {
  key id: Int,
  panel: Int,
  side: Side,
  block: Block,
  frame: Area,
  zoom: Int,
  art: Art,
}

// Where one of this block's lines is on its side of the sheet.
pub fn Placed.area_of(self, line: Line) -> Area {
  Area { ..line.area, x: @frame.x + line.area.x, y: @frame.y + line.area.y }
}

// Where her own picture is on its side of the sheet, if that's what this block shows.
pub fn Placed.picture_area(self) -> Area? {
  claim (result is none) == (@block.image() is none)

  // It's in its own proportions, inside its frame, and centered across it to the nearest unit.
  claim if result is some(area) and @block.image() is some(image) and @frame.width >= 0 {
    image.has_shape(area.width, area.height)
      and @frame.contains(area)
      and 0 <= (@frame.right() - area.right()) - (area.x - @frame.x) <= 1
  }

  (width, height) = (try @block.image()).fitted(@block.size.width_in(@frame.width), @frame.height)
  x = @frame.x + (@frame.width - width) / 2
  Area { x, y: @frame.y + (@frame.height - height) / 2, width, height }
}

pub fn room_on(flat: Sheet, panel: Int) -> Area {
  require 0 <= panel < flat.fold.panel_count()

  claim never panics

  // It's all of the panel but 8.5 mm at each edge.
  spec whole = flat.panel_area(panel)
  claim result.x == whole.x + 85 and result.width == whole.width - 2 * 85
  claim result.y == 85 and result.height == flat.paper.height - 2 * 85

  flat.panel_area(panel).grown(-margin)
}

// With the flyer's switch on, the first block of each panel but the cover starts 8.5 mm from the
// top, unless it's kept at the foot. If any block of a panel is, the last ends 8.5 mm from the
// bottom.
spec fn obeys_switches(source: Flyer, at: Int, frame: Area) -> Bool {
  opaque
  item = source.items.get(at) else return false
  is_first = source.items[..at].all(other => other.panel != item.panel)
  is_last = source.items[at + 1..].all(other => other.panel != item.panel)
  rises = source.starts_at_top and item.panel != cover and not item.block.is_kept_at_foot
  drops = source.items.any(other => other.panel == item.panel and other.block.is_kept_at_foot)
  (if is_first and rises { frame.y == 85 })
    and (if is_last and drops { frame.y + frame.height == source.paper.height - 85 })
}

pub fn lay_out(source: Flyer) -> List<Placed> {
  // Every block is placed once, on the right side of the paper and inside its own panel's margins.
  claim result.size == source.items.size
  claim every at, item in source.items {
    result[at].id == item.id and result[at].block == item.block and result[at].panel == item.panel
  }

  claim every placed in result { placed.side == source.fold.panels()[placed.panel].side }
  claim every placed in result {
    is_inside(placed.frame, room_on(source.sheet(), placed.panel))
  }

  claim every placed in result {
    placed.frame.width == room_on(source.sheet(), placed.panel).width
  }

  // A panel's blocks run down it in the owner's order.
  claim every later in 0..result.size {
    every earlier in 0..later {
      if result[earlier].panel == result[later].panel {
        is_above(result[earlier].frame, result[later].frame)
      }
    }
  }

  // Each is drawn for the width of its frame, and that's tall enough, however full the panel is.
  claim every placed in result {
    is_drawing_of(placed.art, placed.block, placed.frame.width, placed.zoom, source.theme.headings)
  }

  claim every placed in result { has_room_for(placed.frame.height, placed.art) }

  // The switches take a panel's blocks all the way to its margins.
  claim every at, placed in result { obeys_switches(source, at, placed.frame) }

  headings = source.theme.headings
  var columns = List<Column>()
  for panel in 0..source.fold.panel_count() {
    invariant columns.size == panel
    invariant every done, column in columns { is_column_for(column, source, done) }

    contents = source.items_on(panel).map(item => item.block)
    room = room_on(source.sheet(), panel)
    var column = fitting.fit(contents, room, headings)
    column.frames = fitting.slide(column.frames, contents, room, source.is_set_from_top(panel))
    columns.push(column)
  }

  var all = List<Placed>()
  for at, item in source.items {
    invariant all.size == at
    invariant every done in 0..at {
      all[done].frame == columns[source.items[done].panel].frames[rank(source.items, done)]
    }

    invariant every done, placed in all { obeys_switches(source, done, placed.frame) }

    column = columns[item.panel]
    row = rank(source.items, at)
    (zoom, frame, art) = (column.zoom, column.frames[row], column.arts[row])
    proof rank_finds_it(source.items, at, item.panel)
    proof its_row_obeys_switches(source, column, at)

    // This row is the item's own, so what holds for its column holds for it.
    prove is_inside(frame, room_on(source.sheet(), item.panel))
      and frame.width == room_on(source.sheet(), item.panel).width
      and is_drawing_of(art, item.block, frame.width, zoom, headings)
      and has_room_for(frame.height, art)
    side = source.fold.panels()[item.panel].side
    all.push(Placed { id: item.id, panel: item.panel, side, block: item.block, frame, zoom, art })
  }

  prove every later in 0..all.size {
    every earlier in 0..later {
      if source.items[earlier].panel == source.items[later].panel {
        rank(source.items, earlier) < rank(source.items, later)
      }
    }
  } by {
    ranks_rise(source.items, earlier, later)
  }

  all
}

// How many blocks are above this one on its panel.
fn rank(items: [Item], at: Int) -> Int {
  require 0 <= at < items.size

  items[..at].count(above => above.panel == items[at].panel)
}

proof fn rank_finds_it(items: [Item], at: Int, panel: Int) {
  require 0 <= at < items.size and items[at].panel == panel

  spec on_panel = items.filter(item => item.panel == panel)
  claim rank(items, at) < on_panel.size and identical(on_panel[rank(items, at)], items[at])
}

proof fn its_row_obeys_switches(source: Flyer, column: Column, at: Int) {
  require 0 <= at < source.items.size and is_column_for(column, source, source.items[at].panel)
  claim column.frames.get(rank(source.items, at)) is some(frame)
    and obeys_switches(source, at, frame)

  (items, panel) = (source.items, source.items[at].panel)
  rank_finds_it(items, at, panel)

  // The first and last of a panel's items have its column's first and last rows.
  prove if items[..at].all(other => other.panel != panel) { rank(items, at) == 0 }
  prove if items[at + 1..].all(other => other.panel != panel) {
    rank(items, at) == column.frames.size - 1
  }
}

proof fn ranks_rise(items: [Item], earlier: Int, later: Int) {
  require 0 <= earlier < later < items.size
  claim if items[earlier].panel == items[later].panel { rank(items, earlier) < rank(items, later) }
}

// No block is printed over another, whichever panels they're on.
pub proof fn blocks_are_apart(source: Flyer, earlier: Int, later: Int) {
  require 0 <= earlier < later < source.items.size
  claim if lay_out(source) returns all {
    all[earlier].side != all[later].side or not all[earlier].frame.overlaps(all[later].frame)
  }

  (one, other) = (source.items[earlier].panel, source.items[later].panel)
  if one != other { sheet.panels_are_apart(source.sheet(), one, other) }
}

// Her picture is in its own proportions, inside its panel's margins and centered between them.
pub proof fn a_picture_keeps_its_place(source: Flyer, at: Int) {
  require 0 <= at < source.items.size

  spec room = room_on(source.sheet(), source.items[at].panel)
  claim if lay_out(source) returns all {
    if source.items[at].block.image() is some(image) and all[at].picture_area() returns found {
      found is some(area)
        and image.has_shape(area.width, area.height)
        and room.contains(area)
        and 0 <= (room.right() - area.right()) - (area.x - room.x) <= 1
    }
  }
}

// It's off every other block's frame, and so off every other picture too.
pub proof fn a_picture_covers_nothing(source: Flyer, at: Int, other: Int) {
  require 0 <= at < source.items.size and 0 <= other < source.items.size and at != other
  claim if lay_out(source) returns all {
    if all[at].picture_area() returns found {
      if found is some(area) {
        all[at].side != all[other].side or not area.overlaps(all[other].frame)
      }
    }
  }

  blocks_are_apart(source, min(at, other), max(at, other))
}

// All that `fit` and `slide` say of a column, for one of a flyer's panels.
spec fn is_column_for(column: Column, source: Flyer, panel: Int) -> Bool {
  opaque
  items = source.items.filter(item => item.panel == panel)
  0 <= panel < source.fold.panel_count()
    and column.arts.size == items.size
    and column.frames.size == items.size
    and are_in_order(column.frames)
    and reaches_margins(
      column.frames,
      items.map(item => item.block),
      room_on(source.sheet(), panel),
      source.starts_at_top and panel != cover,
    )
    and every row, item in items {
      is_inside(column.frames[row], room_on(source.sheet(), panel))
        and column.frames[row].width == room_on(source.sheet(), panel).width
        and is_drawing_of(
          column.arts[row],
          item.block,
          column.frames[row].width,
          column.zoom,
          source.theme.headings,
        )
        and has_room_for(column.frames[row].height, column.arts[row])
    }
}
