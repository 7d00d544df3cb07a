import ./area { Area }
import ./blocks { Kind }

test "an offer's price sits at the right, level with its name" {
  art = draw(Block(:offer, "Rye", body: "Dark and sour", detail: "$6"), 800, 100, :serif_bold)
  expect art.lines.map(line => line.text) == ["Rye", "$6", "Dark and sour"]
  tag = art.bars[1].area
  expect tag.right() == 800 and tag.y == art.lines[0].area.y and tag.contains(art.lines[1].area)
}

test "hours are split after the days, and not inside a time" {
  art = draw(Block(:hours, body: "Sunday: 9:30 to 2\n\nFrom 8:00 in May"), 800, 100, :sans_bold)
  expect art.lines.map(line => line.text) == ["Sunday", "9:30 to 2", "From 8:00 in May"]
  expect art.lines[0].area.x == 0 and art.lines[1].area.right() == 800
}

test "a long name shrinks rather than break" {
  art = draw(Block(:headline, "Haberdashery"), 560, 100, :sans_bold)
  expect art.lines.map(line => line.text) == ["Haberdashery"]
}

fn expect_tidy(block: Block, width: Int, zoom: Int) {
  art = draw(block, width, zoom, :sans_bold)
  frame = Area { x: 0, y: 0, width, height: art.height }
  for at, line in art.lines {
    expect frame.contains(line.area)
    expect art.lines[..at].all(other => not other.area.overlaps(line.area))
  }
}

test "lines stay inside their block, and off each other" (block: Block, extra: u8, zoom: u8) {
  expect_tidy(block, 500 + 5 * Int(extra), 1 + Int(zoom) % 100)
}

test "so do those of a block that's full of words" (kind: Kind) {
  words = "Wonderfully unpronounceable WWWWWWWWWWWWWWWWWWWWWWWW: things ".repeat(3)
  expect_tidy(Block(kind, words, body: words, detail: words), each(500, 1600), each(20, 100))
}
