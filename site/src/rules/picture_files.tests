import ./helpers { jpeg, jpeg_segment, png }

// The start of a PNG that says it has this size.
fn boasting(width: u32, height: u32) -> List<u8> {
  concat([png(1, 1)[..16], width.be_bytes(), height.be_bytes()])
}

test "a PNG and a JPEG are known by their contents, and nothing else is taken" {
  expect header_of(png(30, 20)) == Header { format: :png, width: 30, height: 20 }
  expect header_of(jpeg(300, 20)) == Header { format: :jpeg, width: 300, height: 20 }
  other = each("", "PNG", "%PDF-1.7", "GIF89a", "RIFF....WEBP", `<svg xmlns="x"/>`)
  expect header_of(other) fails Refusal.not_a_picture
}

test "50 million pixels are taken, and no more" {
  expect header_of(boasting(10_000, 5000)).width == 10_000
  expect header_of(boasting(50_000_001, 1)) fails Refusal.too_many_pixels
  expect header_of(boasting(0xffff_ffff, 0xffff_ffff)) fails Refusal.too_many_pixels
  expect header_of(jpeg(7072, 7071)) fails Refusal.too_many_pixels
  expect header_of(boasting(5, 0)) fails Refusal.unreadable
}

test "a JPEG's size isn't taken from its thumbnail, or lost behind stray bytes" {
  wrapped = concat([[0xff, 0xd8], jpeg_segment(0xe1, jpeg(16, 16)), [7, 0xff], jpeg(300, 20)[2..]])
  expect header_of(wrapped).width == 300
}

test "a file that's cut short gives its true size, or is refused" {
  whole = each(png(30, 20), jpeg(30, 20))
  for end in 0..whole.size {
    header = header_of(whole[..end]) catch _ { continue }
    expect header.width == 30 and header.height == 20
  }
}

test "no damage breaks the reader" (at: u8, junk: List<u8>) {
  for whole in [png(30, 20), jpeg(30, 20)] {
    cut = Int(at) % whole.size
    header = header_of(concat([whole[..cut], junk, whole[cut..]])) catch _ { continue }
    expect header.width * header.height <= 50_000_000
  }
}

test "a large picture is kept at 2,400 pixels, in its own proportions" {
  expect kept_size(2400, 7) == (2400, 7) and kept_size(3000, 4000) == (1800, 2400)
  expect kept_size(2401, 1000) == (2400, 1000) and kept_size(60_000, 1) == (2400, 1)
}

test "a PNG that has an animation's chunk may move, and a plain one doesn't" {
  plain = png(30, 20)
  expect may_move(concat([plain[..33], [0, 0, 0, 8], "acTL", List.filled(12, u8(0)), plain[33..]]))
  expect not may_move(plain) and not may_move(concat([jpeg(30, 20), "acTL"]))
}
