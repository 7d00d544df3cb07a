// Flyers, blocks and picture files for any test.
import crc
import ./blocks { Block, OwnPicture }
import ./flyer { Flyer }
import ./folds { Fold }
import ./images { Image, PictureSize, Pixels }

// A flyer with one headline, on its cover.
pub fn named(name: Str) -> Flyer {
  var card = Flyer(:half)
  card.append(Block(:headline, name), 0)
  card
}

// A gate fold whose hours are a tight fit on panel 8, with a new coupon behind them.
pub fn deli() -> Flyer {
  week = "Monday–Friday: 9:00–17:30\nWednesday: 10:00am–5:30pm"
  var card = Flyer(:gate)
  card.paper = :letter
  card.append(blocks.Kind.coupon.example(), 5)
  card.append(Block(:hours, "Opening hours", body: week), 7)
  card
}

pub fn roll(panels: [List<Block>]) -> Flyer {
  var card = Flyer(:roll)
  for panel, contents in panels {
    for added in contents { card.append(added, panel) }
  }

  card
}

// Each panel is a string, with a letter for each block on it.
pub fn lettered(fold: Fold, panels: [Str]) -> Flyer {
  var made = Flyer(fold)
  for panel, titles in panels {
    for title in titles.chars { made.append(Block(:note, "{title}"), panel) }
  }

  made
}

pub fn letters(shown: Flyer) -> List<Text> {
  List.filled_by(shown.fold.panel_count(), panel => {
    shown.items_on(panel).map(item => item.block.title).join("")
  })
}

// A note with no heading, each of whose lines takes 6 mm.
pub fn lines(count: Int) -> Block { Block(:note, body: List.filled(count, "Line").join("\n")) }

pub fn at_foot(block: Block) -> Block { Block { ..block, is_kept_at_foot: true } }

pub fn photo(width: Pixels, height: Pixels, size: PictureSize = :large) -> Block {
  image = Image { digest: "{width}x{height}", width, height }
  Block { ..blocks.own_picture(OwnPicture { file_name: "photo.png", image }), size }
}

fn png_chunk(name: Str, contents: [u8]) -> List<u8> {
  named = concat([name, contents])
  concat([u32(contents.size).be_bytes(), named, crc.crc32(0, named).be_bytes()])
}

// A PNG of one color, with a bit for each pixel and no compression.
pub fn png(width: Int, height: Int, color: [u8] = [200, 30, 30]) -> List<u8> {
  size = (1 + width.ceil_div(8)) * height
  var stream: List<u8> = [0x78, 0x01]
  for start in 0..size by 65_535 {
    length = u16(min(65_535, size - start))
    stream.push(if start + length == size { 1 } else { 0 })
    stream.put_le16(length)
    stream.put_le16(~length)
    stream.grow_by(length, 0)
  }

  // This is the Adler-32 of that many zeros.
  stream.put_be32(u32(size % 65_521 * 65_536 + 1))
  concat([
    [0x89, 'P', 'N', 'G', 0x0d, 0x0a, 0x1a, 0x0a],
    png_chunk("IHDR", concat([u32(width).be_bytes(), u32(height).be_bytes(), [1, 3, 0, 0, 0]])),
    png_chunk("PLTE", color),
    png_chunk("IDAT", stream),
    png_chunk("IEND", []),
  ])
}

pub fn jpeg_segment(marker: u8, contents: [u8]) -> List<u8> {
  concat([[0xff, marker], u16(contents.size + 2).be_bytes(), contents])
}

// A gray JPEG. An `orientation` of 6 says to turn it a quarter clockwise.
pub fn jpeg(width: Int, height: Int, orientation: u8 = 1) -> List<u8> {
  tag: List<u8> = [0, 0, 0, 8, 0, 1, 1, 0x12, 0, 3, 0, 0, 0, 1, 0, orientation, 0, 0, 0, 0, 0, 0]
  size = concat([u16(height).be_bytes(), u16(width).be_bytes()])
  one_code = concat([[1], List.filled(16, u8(0))])
  concat([
    [0xff, 0xd8],
    jpeg_segment(0xe1, concat(["Exif", [0, 0], "MM", [0, 42], tag])),
    jpeg_segment(0xdb, concat([[0], List.filled(64, u8(1))])),
    jpeg_segment(0xc0, concat([[8], size, [1, 1, 0x11, 0]])),
    jpeg_segment(0xc4, concat([[0], one_code, [0x10], one_code])),
    jpeg_segment(0xda, [1, 1, 0, 0, 63, 0]),
    List.filled((width.ceil_div(8) * height.ceil_div(8)).ceil_div(4), u8(0)),
    [0xff, 0xd9],
  ])
}
