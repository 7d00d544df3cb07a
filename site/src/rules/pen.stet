// A pen sets a block's text from the top down, and keeps the place of all that it draws.
import ./area { Area }
import ./fonts { Font }

// A theme gives each tone its color. `reversed` is for text on top of the accent.
pub type Tone = ink | accent | faint | reversed
pub type Align = left | center | right

pub data Style { font: Font, size: Int, tone: Tone = :ink, align: Align = :left }
pub data Line { text: Text, area: Area, font: Font, size: Int, tone: Tone }

// A filled shape with round corners, such as a rule or a price tag.
pub data Bar { area: Area, tone: Tone }

// Its areas are measured from the block's own top left corner. `is_chopped` says that a word was
// broken although there's room for it in the block. `broken_word` is the first that had to be.
pub type Art {
  pub readonly height: Int = 0,
  pub readonly lines: List<Line> = [],
  pub readonly bars: List<Bar> = [],
  pub readonly is_chopped: Bool = false,
  pub readonly broken_word: Text? = none,
}
  // Its height takes in all of its lines.
  claim every line in @lines {
    0 <= line.area.y and line.area.y + line.area.height <= @height
  }

// Sizes and spaces are given at full size, and drawn at `zoom` percent of that.
pub type Pen {
  left: Int = 0,
  right: Int,
  block_width: Int,
  zoom: Int,
  // Whether it moves and shrinks things to keep words whole. A trial doesn't, to see if they need
  // it.
  makes_room: Bool,
  // Whether any word has been too wide for its place at the size that was asked for.
  is_cramped: Bool = false,
  y: Int = 0,
  pub readonly art: Art = Art {},
}
  claim @zoom >= 0 and 0 <= @art.height <= @y
  claim if @zoom == 0 { @y == 0 }

const tag_padding = 22
const stacking_gap = 10

// A word is kept whole if it fits across its block at this size, which is 7.1 points.
const readable_size = 25

// It may be set at 6.8 points, which always leaves a little room for a tag and a coupon's border.
pub const smallest_size = 24

pub fn Pen.new(width: Int, zoom: Int, makes_room: Bool) -> Pen {
  require zoom >= 0

  Pen { right: width, block_width: width, zoom, makes_room }
}

pub fn Pen.width(self) -> Int { @right - @left }
pub fn Pen.scaled(self, length: Int) -> Int { length * @zoom / 100 }

fn Pen.advance(edit self, distance: Int) {
  require distance >= 0
  proved require if @zoom == 0 { distance == 0 }

  @y += distance
  @art.height = max(@art.height, @y)
}

pub fn Pen.skip(edit self, space: Int) { @advance(@scaled(space)) }

fn Pen.narrow(edit self, distance: Int) {
  @left += distance
  @right -= distance
}

pub fn Pen.indent(edit self, space: Int) { @narrow(@scaled(space)) }

fn Pen.area_for(self, width: Int, height: Int, align: Align) -> Area {
  x = match align {
    :left => @left
    :center => @left + (@width() - width) / 2
    :right => @right - width
  }

  Area { x, y: @y, width, height }
}

fn Pen.must_be_whole(self, word: Str, font: Font) -> Bool {
  font.width(word, readable_size) <= @block_width
}

// The largest size, up to `wanted`, at which a line fits. One that's too wide even at the smallest
// size reaches into the indent.
fn Pen.size_to_fit(self, line: Str, font: Font, wanted: Int) -> Int {
  var size = wanted
  while size > smallest_size and font.width(line, size) > @width() { size -= 1 }
  size
}

// Returns the width of the widest line. `space` goes above the text, unless that comes first.
pub fn Pen.write(edit self, text: Str, style: Style, space: Int = 0) -> ignorable Int {
  if text.is_blank() { return 0 }
  if not @art.lines.is_empty() { @skip(space) }

  wanted = @scaled(style.size)
  var whole = List<Str>()
  for run in text.words() {
    if style.font.width(run, wanted) <= @width() { continue }
    @is_cramped = true
    for word in fonts.words_in(run) {
      if style.font.width(word, wanted) <= @width() { continue }
      if not @must_be_whole(word, style.font) {
        if @art.broken_word is none { @art.broken_word = word }
      } else if @makes_room {
        whole.push(word)
      } else {
        @art.is_chopped = true
      }
    }
  }

  var widest = 0
  for words in style.font.wrap(text, wanted, @width(), whole: whole) {
    size = @size_to_fit(words, style.font, wanted)
    area = @area_for(style.font.width(words, size), size * 6 / 5, style.align)
    @advance(area.height)
    if not words.is_empty() {
      @art.lines.push(Line { text: words, area, font: style.font, size, tone: style.tone })
    }

    widest = max(widest, area.width)
  }

  widest
}

// Writes large text, all of which shrinks to as little as half its size to fit its widest word.
pub fn Pen.display(edit self, text: Str, style: Style, space: Int = 0) {
  var size = style.size
  for word in text.words() {
    while size > style.size / 2 and style.font.width(word, @scaled(size)) > @width() { size -= 1 }
  }

  if size < style.size { @is_cramped = true }
  @write(text, Style { ..style, size }, space: space)
}

// A rule shows at any zoom but 0. There nothing takes any room, so that any panel can be made to
// fit.
pub fn Pen.rule(edit self, width: Int, thickness: Int, tone: Tone, align: Align) {
  area = @area_for(width, if @zoom == 0 { 0 } else { max(1, @scaled(thickness)) }, align)
  @art.bars.push(Bar { area, tone })
  @advance(area.height)
}

// A tag's ends give way to a word that nearly fills the block. They take at most half of the width
// that it leaves, so that the tag stays clear of a coupon's border.
fn Pen.padding_around(self, text: Str, style: Style) -> Int {
  size = min(@scaled(style.size), smallest_size)
  var padding = @scaled(tag_padding)
  for run in text.words() {
    for word in fonts.words_in(run) {
      if @makes_room and @must_be_whole(word, style.font) {
        padding = min(padding, (@block_width - style.font.width(word, size)) / 4)
      }
    }
  }

  padding
}

// Writes text on a colored tag, and returns the tag's width.
pub fn Pen.tag(edit self, text: Str, size: Int, align: Align, space: Int = 0) -> ignorable Int {
  if text.is_blank() { return 0 }
  @skip(space)

  style = Style { font: :sans_bold, size, tone: :reversed, align }
  padding = @padding_around(text, style)
  top = @y
  @skip(tag_padding / 2)
  @narrow(padding)
  widest = @write(text, style)
  @narrow(-padding)
  @skip(tag_padding / 2)

  area = Area { ..@area_for(widest + 2 * padding, @y - top, align), y: top }
  @art.bars.push(Bar { area, tone: :accent })
  area.width
}

// Draws two things side by side. The right one may use `share` percent of the width, and returns
// what it took. The left one has the rest. If that would chop a word, the right one takes all that
// it needs, or failing that it goes below the left one. Nothing is shrunk to keep them level.
pub fn Pen.row(edit self, share: Int, draw_left: fn(edit Pen), draw_right: fn(edit Pen) -> Int) {
  usual = @try_side_by_side(share, draw_left, draw_right)
  if not (usual.art.is_chopped and @makes_room) { return @keep(usual) }

  wider = @try_side_by_side(100, draw_left, draw_right)
  if not wider.is_cramped { return @keep(wider) }

  draw_left(edit self)
  var below = @fresh()
  below.skip(stacking_gap)
  if draw_right(edit below) > 0 { @keep(below) }
}

fn Pen.try_side_by_side(
  self,
  share: Int,
  draw_left: fn(edit Pen),
  draw_right: fn(edit Pen) -> Int,
) -> Pen {
  var trial = Pen { ..@fresh(), makes_room: false }
  var aside = Pen { ..trial, left: @right - @width() * share / 100 }
  taken = draw_right(edit aside)
  if taken > 0 { trial.right -= taken + @scaled(tag_padding) }
  draw_left(edit trial)
  trial.keep(aside)
  trial
}

// Another pen in the same place, which hasn't drawn anything.
fn Pen.fresh(self) -> Pen { Pen { ..self, is_cramped: false, art: Art {} } }

// Adds what another pen has drawn, and goes on below it.
fn Pen.keep(edit self, other: Pen) {
  require other.zoom == @zoom

  @advance(max(0, other.y - @y))
  @art.lines.extend(other.art.lines)
  @art.bars.extend(other.art.bars)
  if other.art.is_chopped { @art.is_chopped = true }
  if @art.broken_word is none { @art.broken_word = other.art.broken_word }
  if other.is_cramped { @is_cramped = true }
}
