// Judges a file by its contents, before the browser is asked to decode it. A small file can hold
// enough pixels to use up a tab's memory.
import ./images { longest_side }

pub const most_bytes = 20_000_000
const most_pixels = 50_000_000

const png_signature: [u8] = [0x89, 'P', 'N', 'G', 0x0d, 0x0a, 0x1a, 0x0a]
const jpeg_signature: [u8] = [0xff, 0xd8, 0xff]

// Why a file wasn't taken. It's `gone` if there's no longer anywhere to put it.
pub type Refusal = not_a_picture | too_many_bytes | too_many_pixels | unreadable | no_room | gone

pub table Format | media_type: Str {
  png            | "image/png"
  jpeg           | "image/jpeg"
}

// The width and height are as they're stored, before any turn.
pub data Header { format: Format, width: Int, height: Int }

pub fn header_of(bytes: [u8]) -> Header {
  claim if succeeds {
    (bytes.starts_with(png_signature) or bytes.starts_with(jpeg_signature))
      and result.width >= 1
      and result.height >= 1
      and result.width * result.height <= 50_000_000
  }

  found = if bytes.starts_with(png_signature) {
    png_header(bytes)
  } else if bytes.starts_with(jpeg_signature) {
    jpeg_header(bytes)
  } else {
    fail Refusal.not_a_picture
  }

  header = found else fail Refusal.unreadable
  if header.width < 1 or header.height < 1 { fail Refusal.unreadable }
  if header.width > most_pixels / header.height { fail Refusal.too_many_pixels }
  header
}

fn png_header(bytes: [u8]) -> Header? {
  if bytes.size < 24 or not bytes[12..].starts_with("IHDR") { return none }
  Header { format: :png, width: try bytes.be32(16), height: try bytes.be32(20) }
}

// Each segment is skipped whole, since one may hold a thumbnail with a size of its own.
fn jpeg_header(bytes: [u8]) -> Header? {
  var at = 2
  while at + 1 < bytes.size {
    match (bytes[at], bytes[at + 1]) {
      (0xff, 0xc0..=0xc3 | 0xc5..=0xc7 | 0xc9..=0xcb | 0xcd..=0xcf) => {
        return Header {
          format: :jpeg,
          width: try bytes.be16(at + 7),
          height: try bytes.be16(at + 5),
        }
      }
      (0xff, 0xd9 | 0xda) => return none  // The end, or the pixels, came before any size.
      (0xff, 0xc4 | 0xc8 | 0xcc | 0xdb..=0xfe) => at += 2 + Int(try bytes.be16(at + 2))
      else => at += 1  // Browsers pass over stray bytes too.
    }
  }

  none
}

// An animated PNG would show one frame on the screen, and another on paper.
pub fn may_move(bytes: [u8]) -> Bool { bytes.starts_with(png_signature) and bytes.contains("acTL") }

// The width and height of the copy that's kept.
pub fn kept_size(width: Int, height: Int) -> (Int, Int) {
  require 1 <= width <= most_pixels and 1 <= height <= most_pixels
  claim 1 <= result.0 <= width and 1 <= result.1 <= height
  claim max(result.0, result.1) == min(max(width, height), 2400)

  longer = max(width, height)
  if longer <= longest_side { return (width, height) }
  (scaled_down(width, longer), scaled_down(height, longer))
}

fn scaled_down(side: Int, longer: Int) -> Int {
  max(1, (side * longest_side + longer / 2) / longer)
}
