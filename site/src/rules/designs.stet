// How each kind of block looks on paper.
import ./blocks { Block }
import ./fonts { Font }
import ./pen { Align, Art, Pen, Style }

const body = Style { font: :sans, size: 50 }
const smallest_picture = 380

// A coupon's dashed border and a picture aren't in the art, since they follow its frame.
// Without `makes_room` it's only a trial, which may chop words, and says so in `is_chopped`.
pub fn draw(block: Block, width: Int, zoom: Int, headings: Font, makes_room: Bool = true) -> Art {
  require zoom >= 0
  claim result.height >= 0
  claim if zoom == 0 { result.height == 0 }
  claim if block.kind == :picture { result.lines.is_empty() }

  var nib = Pen(width, zoom, makes_room)
  match block.kind {
    :headline => headline(edit nib, block, headings)
    :offer => offer(edit nib, block, headings)
    :hours => hours(edit nib, block, headings)
    :coupon => coupon(edit nib, block, headings)
    :contact => paragraph(edit nib, block, headings, :center)
    :note => paragraph(edit nib, block, headings, :left)
    :picture =>
      nib.skip(min(full_picture_height(block, width) else smallest_picture, smallest_picture))
  }

  // A block with no words still takes some room, so that the owner can find it.
  if nib.art.height == 0 { nib.skip(100) }
  nib.art
}

// How tall her own picture is at the size that she chose, if its panel has room.
pub fn full_picture_height(block: Block, width: Int) -> Int? {
  (try block.image()).height_at(block.size.width_in(width))
}

fn headline(edit nib: Pen, block: Block, font: Font) {
  nib.write(block.detail, Style { font: :sans_bold, size: 40, tone: :accent, align: :center })
  nib.display(
    block.title,
    Style { font, size: min(nib.width() / 5, 210), align: :center },
    space: 30,
  )
  nib.write(block.body, Style { font: :serif_italic, size: 60, align: :center }, space: 35)
}

fn offer(edit nib: Pen, block: Block, font: Font) {
  nib.rule(nib.width(), 4, :faint, :left)
  nib.skip(35)
  nib.row(
    45,
    left => left.display(block.title, Style { font, size: 72 }),
    right => right.tag(block.detail, 48, :right),
  )
  nib.write(block.body, body, space: 18)
}

fn heading(edit nib: Pen, title: Str, font: Font, align: Align) {
  nib.display(title, Style { font, size: 88, tone: :accent, align })
}

fn paragraph(edit nib: Pen, block: Block, font: Font, align: Align) {
  heading(edit nib, block.title, font, align)
  nib.write(block.body, Style { ..body, align }, space: 25)
}

// A line such as "Sunday: 9:30 to 2" has its days on the left and its times on the right.
fn hours(edit nib: Pen, block: Block, font: Font) {
  heading(edit nib, block.title, font, :center)
  for line in block.body.lines() {
    if line.is_blank() { continue }
    (days, times) = line.cut_text(": ")
    nib.skip(22)
    nib.rule(nib.width(), 3, :faint, :left)
    nib.skip(22)
    nib.row(
      60,
      left => left.write(days, body),
      right => right.write(times else "", Style { ..body, font: :sans_bold, align: :right }),
    )
  }
}

fn coupon(edit nib: Pen, block: Block, font: Font) {
  nib.indent(45)
  nib.skip(55)
  nib.display(block.title, Style { font, size: 115, tone: :accent, align: :center })
  nib.write(block.body, Style { ..body, align: :center }, space: 10)
  nib.tag(block.detail, 40, :center, space: 30)
  nib.skip(60)
}
