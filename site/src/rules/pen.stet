// A pen sets a block's text from the top down, and keeps the place of all that it draws.
import ./area { Area }
import ./fonts { Font }

// A theme gives each tone its color. `reversed` is for text on top of the accent.
pub type Tone = ink | accent | faint | reversed
pub type Align = left | center | right

pub data Style { font: Font, size: Int, tone: Tone = :ink, align: Align = :left }
pub data Line { text: Text, area: Area, font: Font, size: Int, tone: Tone }

// A filled shape with round corners, such as a rule or a price tag.
pub data Bar { area: Area, tone: Tone }

// Its areas are measured from the block's own top left corner.
pub data Art { height: Int = 0, lines: List<Line> = [], bars: List<Bar> = [] }

// Sizes and spaces are given at full size, and drawn at `zoom` percent of that.
pub data Pen { left: Int = 0, right: Int, zoom: Int, y: Int = 0, art: Art = Art {} }

const tag_padding = 22

pub fn Pen.width(self) -> Int { @right - @left }
pub fn Pen.scaled(self, length: Int) -> Int { length * @zoom / 100 }

fn Pen.advance(edit self, distance: Int) {
  @y += distance
  @art.height = max(@art.height, @y)
}

pub fn Pen.skip(edit self, space: Int) { @advance(@scaled(space)) }

pub fn Pen.indent(edit self, space: Int) {
  @left += @scaled(space)
  @right -= @scaled(space)
}

fn Pen.area_for(self, width: Int, height: Int, align: Align) -> Area {
  x = match align {
    :left => @left
    :center => @left + (@width() - width) / 2
    :right => @right - width
  }

  Area { x, y: @y, width, height }
}

// Returns the width of the widest line. `space` goes above the text, unless that comes first.
pub fn Pen.write(edit self, text: Str, style: Style, space: Int = 0) -> ignorable Int {
  if text.is_blank() { return 0 }
  if not @art.lines.is_empty() { @skip(space) }

  size = @scaled(style.size)
  var widest = 0
  for words in style.font.wrap(text, size, @width()) {
    area = @area_for(style.font.width(words, size), size * 6 / 5, style.align)
    if not words.is_empty() {
      @art.lines.push(Line { text: words, area, font: style.font, size, tone: style.tone })
    }

    widest = max(widest, area.width)
    @advance(area.height)
  }

  widest
}

// Writes large text, which shrinks to as little as half its size rather than break a word.
pub fn Pen.display(edit self, text: Str, style: Style, space: Int = 0) {
  var size = style.size
  for word in text.words() {
    while size > style.size / 2 and style.font.width(word, @scaled(size)) > @width() { size -= 1 }
  }

  @write(text, Style { ..style, size }, space: space)
}

pub fn Pen.rule(edit self, width: Int, thickness: Int, tone: Tone, align: Align) {
  area = @area_for(width, max(1, @scaled(thickness)), align)
  @art.bars.push(Bar { area, tone })
  @advance(area.height)
}

// Writes text on a colored tag, and returns the tag's width.
pub fn Pen.tag(edit self, text: Str, size: Int, align: Align, space: Int = 0) -> ignorable Int {
  if text.is_blank() { return 0 }
  @skip(space)

  top = @y
  @skip(tag_padding / 2)
  @indent(tag_padding)
  widest = @write(text, Style { font: :sans_bold, size, tone: :reversed, align })
  @indent(-tag_padding)
  @skip(tag_padding / 2)

  area = Area { ..@area_for(widest + 2 * @scaled(tag_padding), @y - top, align), y: top }
  @art.bars.push(Bar { area, tone: :accent })
  area.width
}

// Draws two things side by side. The right one may use `share` percent of the width, and returns
// what it took. The left one has the rest.
pub fn Pen.row(edit self, share: Int, draw_left: fn(edit Pen), draw_right: fn(edit Pen) -> Int) {
  var aside = Pen { left: @right - @width() * share / 100, right: @right, zoom: @zoom, y: @y }
  taken = draw_right(edit aside)
  if taken > 0 { @right -= taken + @scaled(tag_padding) }
  draw_left(edit self)
  @right = aside.right

  @art.lines.extend(aside.art.lines)
  @art.bars.extend(aside.art.bars)
  @advance(max(0, aside.y - @y))
}
