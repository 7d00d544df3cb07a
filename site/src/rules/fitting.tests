// These lay out a whole flyer, and look at the column of one of its panels.
import ./flyer { Flyer }
import ./folds { Fold }
import ./helpers { at_foot, lettered, lines, photo }
import ./images { PictureSize, Pixels }
import ./layout { Placed, lay_out }
import ./paper { Paper }

// Panel 2 of an A4 roll has 82.7 by 193 mm between its margins.
fn on_panel_2(contents: [Block]) -> List<Placed> {
  var card = Flyer(:roll)
  for block in contents { card.append(block, 1) }
  lay_out(card)
}

fn picture_sizes(contents: [Block]) -> List<(Int, Int)> {
  on_panel_2(contents).filter_map(placed => placed.picture_area()).map(it => (it.width, it.height))
}

test "her picture has a third, two thirds or all of the width, in the middle of its panel" {
  expect PictureSize.all.map(size => on_panel_2([photo(1200, 800, size: size)])[0].picture_area())
    == [
      some(Area { x: 360, y: 958, width: 276, height: 184 }),
      some(Area { x: 223, y: 866, width: 551, height: 368 }),
      some(Area { x: 85, y: 774, width: 827, height: 552 }),
    ]
}

test "one that's too tall for its panel is narrower" {
  expect picture_sizes([photo(500, 2000)]) == [(483, 1930)]
  expect picture_sizes([photo(1, 2400)]) == [(1, 1930)]
  expect picture_sizes([photo(2400, 1)]) == [(827, 1)]
}

test "her picture shrinks before the type does, and leaves the least gap" {
  [square, note] = on_panel_2([photo(1000, 1000), lines(20)]) else panic("there are two blocks")
  expect square.picture_area() == Area { x: 163, y: 85, width: 670, height: 670 }
  expect note.zoom == 100 and note.frame.height == 1200 and note.frame.y == 85 + 670 + 60
}

test "once it's 38 mm high the whole panel shrinks, just as it does with a drawing" {
  hers = on_panel_2([photo(1000, 1000), lines(30)])
  expect hers[1].art == on_panel_2([blocks.picture(:cake), lines(30)])[1].art
  expect hers[1].art.lines[0].size == 43
  expect picture_sizes([photo(1000, 1000), lines(30)]) == [(330, 330)]
}

test "her pictures shrink by one factor, which takes none below 38 mm" {
  // At full size these are 1654, 827, 414 and 207 high. The first two share 1163.
  expect picture_sizes([photo(100, 200), photo(100, 100), photo(200, 100), photo(400, 100)])
    == [(388, 775), (387, 387), (760, 380), (827, 207)]
}

test "a drawing grows only into the room that her pictures leave" {
  cake = blocks.picture(:cake)
  expect on_panel_2([photo(100, 200), cake]).map(placed => placed.frame.height) == [1490, 380]
  expect on_panel_2([photo(300, 400), cake]).map(placed => placed.frame.height) == [1103, 587]
}

type LineCount = Int where 1 <= it <= 40

// A slow model of how her pictures shrink: by one factor, which takes none below 38 mm. It works in
// fractions, and lowers the factor until the panel fits.
fn plain_heights(full: [F64], others: F64) -> List<F64> {
  var factor = 1.0
  loop {
    heights = full.map(height => max(min(height, 380.0), height * factor))
    if heights.sum() + others <= 1930.0 or factor < 0.000_001 { return heights }
    factor *= 0.999_8
  }
}

test "her pictures are as large as a plain model makes them" (
  shapes: [(Pixels, Pixels, PictureSize); 4],
  count: LineCount,
) {
  shown = shapes[..1 + count % 4]
  all = on_panel_2(
    shown.map(((width, height, size)) => photo(width, height, size: size)) + [lines(count)]
  )
  full = shown.map(((width, height, size)) => {
    (827.0 * F64(size.thirds) / 3.0).round() * F64(height) / F64(width)
  })

  others = F64(60 * count + 60 * shown.size)
  wanted = plain_heights(full, others)
  zoom = all[0].zoom
  if wanted.sum() + others <= 1926.0 { expect zoom == 100 }
  for at, height in wanted {
    area = all[at].picture_area() else panic("this block shows her picture")

    // A picture that's less than a unit high is never shrunk away.
    expect (F64(area.height) - height * F64(zoom) / 100.0).abs() <= 3.0 and area.height > 0
  }
}

fn starts(card: Flyer) -> List<Int> { lay_out(card).map(placed => placed.frame.y) }

test "panels start at the top margin with the same gaps, but the cover stays in the middle" {
  var card = lettered(:half, ["ab", "cde", "", "f"])
  expect starts(card) == [885, 1110, 772, 997, 1222, 997]
  card.starts_at_top = true
  expect starts(card) == [885, 1110, 85, 310, 535, 85]
}

test "a block that's kept at the foot takes those below it along, and leaves those above" {
  (plain, kept) = (lines(5), at_foot(lines(5)))
  for (contents, wanted) in [
    ([plain, plain, plain], [480, 900, 1320]),
    ([plain, plain, kept], [480, 900, 1715]),
    ([plain, kept, plain], [480, 1295, 1715]),
    ([plain, kept, kept], [480, 1295, 1715]),
    ([kept, plain, kept], [875, 1295, 1715]),
  ] {
    expect on_panel_2(contents).map(placed => placed.frame.y) == wanted
  }
}

// A slow model of the two switches, which nudges a panel's centered blocks until they can go no
// further.
fn plain_places(centered: [Placed], is_kept: [Bool], rises: Bool, foot: Int) -> List<Area> {
  var frames = centered.map(placed => placed.frame)
  while rises and not frames.is_empty() and frames.all(frame => frame.y > 85) {
    for edit frame in frames { frame.y -= 1 }
  }

  for at in 0..frames.size {
    while is_kept[at] and frames.all(frame => frame.bottom() < foot) {
      for below in at..frames.size { frames[below].y += 1 }
    }
  }

  frames
}

type Sample = example(blocks.Kind) | note(LineCount) | picture(Pixels, Pixels, PictureSize)
type Panel = Int where 0 <= it <= 3

test "the switches change only how far down a block is, and as a plain model does" (
  fold: Fold,
  size: Paper,
  is_from_top: Bool,
  contents: List<(Sample, Panel, Bool)>,
) {
  var off = Flyer(fold)
  off.paper = size
  var on = copy off
  on.starts_at_top = is_from_top
  for (sample, panel, is_kept) in contents {
    block = match sample {
      :example(kind) => kind.example()
      :note(count) => lines(count)
      :picture(width, height, share) => photo(width, height, size: share)
    }

    off.append(block, panel)
    on.append(Block { ..block, is_kept_at_foot: is_kept }, panel)
  }

  for panel in 0..4 {
    centered = lay_out(off).filter(placed => placed.panel == panel)
    moved = lay_out(on).filter(placed => placed.panel == panel)
    is_kept = moved.map(placed => placed.block.is_kept_at_foot)
    wanted = plain_places(centered, is_kept, is_from_top and panel > 0, size.height - 85)
    expect moved.map(placed => placed.frame) == wanted
    expect moved.map(it => (it.id, it.zoom, it.art)) == centered.map(it => (it.id, it.zoom, it.art))
  }
}
