// Fits one panel's blocks into its room, as a column: how large each is, and how far down.
import ./area { Area }
import ./blocks { Block }
import ./designs
import ./fonts { Font }
import ./pen { Art }

const gap = 60
pub const widest_gap = 2 * gap

// The drawings that were measured are the ones that are printed.
pub data Column { zoom: Int, arts: List<Art>, frames: List<Area> }

pub spec fn is_inside(inner: Area, outer: Area) -> Bool {
  opaque
  outer.x <= inner.x
    and inner.x + inner.width <= outer.x + outer.width
    and outer.y <= inner.y
    and inner.y + inner.height <= outer.y + outer.height
}

pub spec fn is_above(upper: Area, lower: Area) -> Bool { upper.y + upper.height <= lower.y }

pub spec fn are_in_order(frames: [Area]) -> Bool {
  every later in 0..frames.size {
    every earlier in 0..later { is_above(frames[earlier], frames[later]) }
  }
}

spec fn is_drawn(
  art: Art,
  block: Block,
  width: Int,
  zoom: Int,
  headings: Font,
  makes_room: Bool,
) -> Bool {
  zoom >= 0
    and designs.draw(block, width, zoom, headings, makes_room: makes_room) returns _
    and identical(art, designs.draw(block, width, zoom, headings, makes_room: makes_room))
}

// A trial drawing counts too, if it left every word whole.
pub spec fn is_drawing_of(art: Art, block: Block, width: Int, zoom: Int, headings: Font) -> Bool {
  opaque
  is_drawn(art, block, width, zoom, headings, true)
    or (is_drawn(art, block, width, zoom, headings, false) and not art.is_chopped)
}

// Whether every line is between the top and the bottom of a frame this tall.
pub spec fn has_room_for(height: Int, art: Art) -> Bool {
  opaque
  every line in art.lines {
    0 <= line.area.y and line.area.y + line.area.height <= height
  }
}

// A panel that's too full shrinks its type, and never drops a block. The type is sized with every
// picture at its least. Spare room goes to her own pictures first, then to drawings, and then to
// the gaps.
pub fn fit(contents: [Block], room: Area, headings: Font) -> Column {
  require room.width >= 0 and room.height >= 0
  claim every frame in result.frames { is_inside(frame, room) and frame.width == room.width }
  claim are_in_order(result.frames)
  claim result.arts.size == contents.size and result.frames.size == contents.size
  claim every at, block in contents {
    is_drawing_of(result.arts[at], block, result.frames[at].width, result.zoom, headings)
  }

  claim every at, art in result.arts { has_room_for(result.frames[at].height, art) }

  // A full panel's smaller type may leave every word whole, and then nothing has to make room.
  var setting = largest_setting(contents, room, headings, makes_room: false)
  if setting.arts.any(art => art.is_chopped) { setting = largest_setting(contents, room, headings) }

  var heights = setting.arts.map(art => art.height)
  if setting.zoom == 100 { heights = grow_own_pictures(contents, heights, room) }
  heights = grow_drawings(contents, heights, room)
  Column { zoom: setting.zoom, arts: setting.arts, frames: stack(heights, room) }
}

// Gives her pictures their full heights, or else the largest share of those that there's room for.
fn grow_own_pictures(contents: [Block], heights: [Int], room: Area) -> List<Int> {
  proved require heights.size == contents.size and heights.sum() <= room.height
  proved require every height in heights { height >= 0 }
  claim result.size == heights.size and result.sum() <= room.height
  claim every at, height in heights { result[at] >= height }
  claim every at, block in contents { block.kind == :picture or result[at] == heights[at] }

  full = contents.map(block => designs.full_picture_height(block, room.width) else 0)
  tallest = full.max() else 0

  // A share is counted in the tallest one's units, so a step changes no picture by more than one.
  var grown: List<Int> = heights, share = 0, too_large = tallest + 1
  while too_large - share > 1 {
    middle = (share + too_large) / 2
    tried = List.filled_by(heights.size, at => max(heights[at], full[at] * middle / tallest))
    if tried.sum() + gap * (tried.size - 1) <= room.height {
      (grown, share) = (tried, middle)
    } else {
      too_large = middle
    }
  }

  grown
}

// Shares the spare room among the drawings, until they're square.
fn grow_drawings(contents: [Block], heights: [Int], room: Area) -> List<Int> {
  proved require heights.size == contents.size and heights.sum() <= room.height
  proved require room.width >= 0 and every height in heights { height >= 0 }
  claim result.size == heights.size and result.sum() <= room.height
  claim every height in result { height >= 0 }
  claim every at, block in contents { block.is_drawing() or result[at] == heights[at] }

  spare = max(0, room.height - heights.sum() - 2 * gap * contents.size)
  share = spare / max(1, contents.count(block => block.is_drawing()))

  var grown = List<Int>()
  for at, block in contents {
    invariant grown.size == at
    invariant grown.sum()
      <= heights[..at].sum() + share * contents[..at].count(other => other.is_drawing())

    grown.push(if block.is_drawing() { min(heights[at] + share, room.width) } else { heights[at] })
  }

  grown
}

// A panel's blocks, drawn at one zoom.
data Setting { zoom: Int, arts: List<Art> }

fn Setting.height(self) -> Int {
  @arts.sum(art => art.height) + (@arts.size - 1) * gap * @zoom / 100
}

spec fn Setting.is_of(
  self,
  contents: [Block],
  width: Int,
  headings: Font,
  makes_room: Bool,
) -> Bool {
  @arts.size == contents.size and every at, block in contents {
    is_drawn(@arts[at], block, width, @zoom, headings, makes_room)
  }
}

fn setting_at(
  zoom: Int,
  contents: [Block],
  width: Int,
  headings: Font,
  makes_room: Bool,
) -> Setting {
  claim result.zoom == zoom and result.is_of(contents, width, headings, makes_room)
  claim if zoom == 0 { result.arts.sum(art => art.height) == 0 }

  var arts = List<Art>()
  for block in contents {
    arts.push(designs.draw(block, width, zoom, headings, makes_room: makes_room))
  }

  Setting { zoom, arts }
}

fn largest_setting(
  contents: [Block],
  room: Area,
  headings: Font,
  makes_room: Bool = true,
) -> Setting {
  require room.height >= 0
  claim result.is_of(contents, room.width, headings, makes_room)
  claim result.arts.sum(art => art.height) <= room.height

  full_size = setting_at(100, contents, room.width, headings, makes_room)
  if full_size.height() <= room.height { return full_size }

  var fitting = setting_at(0, contents, room.width, headings, makes_room), too_large = 100
  while too_large - fitting.zoom > 1 {
    tried = setting_at((fitting.zoom + too_large) / 2, contents, room.width, headings, makes_room)
    if tried.height() <= room.height { fitting = tried } else { too_large = tried.zoom }
  }

  fitting
}

// Stacks frames in the middle of `room`, with equal gaps between them.
fn stack(heights: [Int], room: Area) -> List<Area> {
  require room.height >= 0
  claim every frame in result { is_inside(frame, room) }
  claim are_in_order(result)
  claim result.size == heights.size and every frame in result { frame.width == room.width }

  // If they all fit, none is cut short.
  spec all_fit = heights.sum() <= room.height and every height in heights { height >= 0 }
  claim if all_fit {
    every at, height in heights { result[at].height == height }
  }

  spare = max(0, room.height - heights.sum())
  gaps = max(0, heights.size - 1)
  between = min(spare / max(1, gaps), widest_gap)

  var frames = List<Area>(), y = room.y + (spare - between * gaps) / 2
  for at, height in heights {
    invariant if all_fit {
      (every done in 0..at { frames[done].height == heights[done] })
        and (at == heights.size
          or y + heights[at..].sum() + between * (gaps - at) <= room.y + room.height)
    }

    frame = Area { ..room, y, height: height.clamp(0, room.bottom() - y) }
    frames.push(frame)
    y = min(frame.bottom() + between, room.bottom())
  }

  frames
}

pub spec fn reaches_margins(
  frames: [Area],
  contents: [Block],
  room: Area,
  is_from_top: Bool,
) -> Bool {
  frames.size == contents.size and every at, block in contents {
    if block.is_kept_at_foot {
      frames[frames.size - 1].y + frames[frames.size - 1].height == room.y + room.height
    } else {
      if at == 0 and is_from_top { frames[0].y == room.y }
    }
  }
}

// Moves a panel's frames into the room that's left above and below them. A block that's kept at the
// foot takes those below it along. This comes after `fit`, so it can't change any block's size.
pub fn slide(frames: [Area], contents: [Block], room: Area, is_from_top: Bool) -> List<Area> {
  proved require frames.size == contents.size and are_in_order(frames)
  proved require every frame in frames { is_inside(frame, room) and frame.height >= 0 }
  claim result.size == frames.size and are_in_order(result)
  claim every at, frame in frames {
    result[at] == Area { ..frame, y: result[at].y } and is_inside(result[at], room)
  }

  claim reaches_margins(result, contents, room, is_from_top)

  // A block that's above all those that are kept at the foot moves only for the flyer's switch.
  claim every at, frame in frames {
    if not is_from_top and every above in 0..=at { not contents[above].is_kept_at_foot } {
      result[at] == frame
    }
  }

  // Every gap stays as it was, but for the one above the first block that's kept at the foot.
  claim every at in 1..frames.size {
    spec is_first_kept = contents[at].is_kept_at_foot
      and every above in 0..at { not contents[above].is_kept_at_foot }
    is_first_kept or result[at].y - result[at - 1].y == frames[at].y - frames[at - 1].y
  }

  if frames.is_empty() { return [] }
  rise = if is_from_top { frames[0].y - room.y } else { 0 }
  drop = room.bottom() - frames[frames.size - 1].bottom()
  first_kept = contents.find_where(block => block.is_kept_at_foot) else frames.size
  List.filled_by(frames.size, at => {
    Area {
      ..frames[at],
      y: if at < first_kept { frames[at].y - rise } else { frames[at].y + drop },
    }
  })
}
