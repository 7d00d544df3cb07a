// Measures and wraps text without a browser, so that the rules know where every line is printed.
//
// The widths are those of Helvetica and Times, which Arial and Liberation share. Each line is drawn
// at the width that's worked out here, so it stays in its place even if a device has other fonts.
import unicode

pub type Font = sans | sans_bold | serif_bold | serif_italic

// These are in thousandths of the type's size, for the characters from the space to the tilde.
const sans_widths = [
  278, 278, 355, 556, 556, 889, 667, 191, 333, 333, 389, 584, 278, 333, 278, 278, 556, 556, 556,
  556, 556, 556, 556, 556, 556, 556, 278, 278, 584, 584, 584, 556, 1015, 667, 667, 722, 722, 667,
  611, 778, 722, 278, 500, 667, 556, 833, 722, 778, 667, 778, 722, 667, 611, 722, 667, 944, 667,
  667, 611, 278, 278, 278, 469, 556, 333, 556, 556, 500, 556, 556, 278, 556, 556, 222, 222, 500,
  222, 833, 556, 556, 556, 556, 333, 500, 278, 556, 500, 722, 500, 500, 500, 334, 260, 334, 584,
]

const sans_bold_widths = [
  278, 333, 474, 556, 556, 889, 722, 238, 333, 333, 389, 584, 278, 333, 278, 278, 556, 556, 556,
  556, 556, 556, 556, 556, 556, 556, 333, 333, 584, 584, 584, 611, 975, 722, 722, 722, 722, 667,
  611, 778, 722, 278, 556, 722, 611, 833, 722, 778, 667, 778, 722, 667, 611, 722, 667, 944, 667,
  667, 611, 333, 278, 333, 584, 556, 333, 556, 611, 556, 611, 556, 333, 611, 611, 278, 278, 556,
  278, 889, 611, 611, 611, 611, 389, 556, 333, 611, 556, 778, 556, 556, 500, 389, 280, 389, 584,
]

const serif_bold_widths = [
  250, 333, 555, 500, 500, 1000, 833, 278, 333, 333, 500, 570, 250, 333, 250, 278, 500, 500, 500,
  500, 500, 500, 500, 500, 500, 500, 333, 333, 570, 570, 570, 500, 930, 722, 667, 722, 722, 667,
  611, 778, 778, 389, 500, 778, 667, 944, 722, 778, 611, 778, 722, 556, 667, 722, 722, 1000, 722,
  722, 667, 333, 278, 333, 581, 500, 333, 500, 556, 444, 556, 444, 333, 500, 556, 278, 333, 556,
  278, 833, 556, 500, 556, 556, 444, 389, 333, 556, 500, 722, 500, 500, 444, 394, 220, 394, 520,
]

const serif_italic_widths = [
  250, 333, 420, 500, 500, 833, 778, 214, 333, 333, 500, 675, 250, 333, 250, 278, 500, 500, 500,
  500, 500, 500, 500, 500, 500, 500, 333, 333, 675, 675, 675, 500, 920, 611, 611, 667, 722, 611,
  611, 722, 722, 333, 444, 667, 556, 833, 667, 722, 611, 722, 611, 500, 556, 722, 611, 833, 611,
  556, 556, 389, 278, 389, 422, 500, 333, 500, 500, 444, 500, 444, 278, 500, 500, 278, 278, 444,
  278, 722, 500, 500, 500, 500, 389, 389, 278, 500, 444, 667, 444, 444, 389, 400, 275, 400, 541,
]

// An ASCII character that's about as wide as one that the tables don't have.
table lookalike(character: Char) -> Char {
  ' '..='~'                             => character
  '\u{a0}' or '\u{2009}' or '\u{202f}'  => ' '
  '\u{2010}' or '\u{2011}'              => '-'
  '‘' or '’' or '·' or 'ì'..='ï' or 'ı' => ','
  '“' or '”' or '•' or '°'              => 'r'
  'À'..='Þ' or 'Α'..='Ω' or 'А'..='Я'   => 'N'
  '–' or '€' or '\u{a1}'..='\u{1fff}'   => 'n'
  else                                  => 'W'
}

fn Font.advance(self, character: Char) -> Int {
  index = Int(lookalike(character)) - 32
  match self {
    :sans => sans_widths[index]
    :sans_bold => sans_bold_widths[index]
    :serif_bold => serif_bold_widths[index]
    :serif_italic => serif_italic_widths[index]
  }
}

// A letter is what a reader sees as one, such as a character with its accents, or a flag.
fn Font.letter_width(self, letter: Str) -> Int {
  first = letter.chars.first() else panic("a letter has a character")
  match unicode.display_width(letter) {
    // A browser draws a box for a control character, but nothing for the marks in pasted text.
    0 => if unicode.category(first) == :control { @advance('W') } else { 0 }
    1 => if unicode.is_default_ignorable(first) { 0 } else { @advance(first) }
    else => @advance('W')
  }
}

// These are always letters by themselves, and cover most Latin, Greek and Cyrillic text.
fn stands_alone(character: Char) -> Bool {
  character is ' '..='\u{ac}' | '\u{ae}'..='\u{2ff}' | '\u{370}'..='\u{482}'
    | '\u{2010}'..='\u{2027}'
}

fn Font.thousandths(self, text: Str) -> Int {
  var total = 0

  // Finding the letters is five times as slow, so it's left out where it isn't needed.
  if text.chars.all(stands_alone) {
    for character in text.chars { total += @advance(character) }
  } else {
    for letter in unicode.graphemes(text) { total += @letter_width(letter) }
  }

  total
}

pub fn Font.width(self, text: Str, size: Int) -> Int { (@thousandths(text) * size).ceil_div(1000) }

const unspaced_scripts: List<unicode.Script> = [
  :han, :hiragana, :katakana, :thai, :lao, :khmer, :myanmar, :tibetan,
]

// Whether this is writing that has no spaces between its words. One such letter alone is taken for
// a unit, as in "1,299円".
fn is_unspaced(text: Str) -> Bool {
  var letters = 0
  for character in text.chars {
    if not unspaced_scripts.has(unicode.script(character)) { continue }
    if unicode.mark_category(character) is none { letters += 1 }
    if letters > 1 { return true }
  }

  false
}

// What a character is to the unspaced writing that it's in.
type Role = own | digit_or_latin | currency | other

fn role_of(character: Char) -> Role {
  // Most of Japanese and Chinese is here, and needn't be looked up.
  if character is 'ぁ'..='ゖ' | 'ァ'..='ヺ' | '\u{4e00}'..='\u{9fff}' { return :own }

  script = unicode.script(character)
  match unicode.category(character) {
    :decimal_number => :digit_or_latin
    :currency_symbol => :currency
    _ if script == :latin => :digit_or_latin
    :other_letter | :modifier_letter | :letter_number if unspaced_scripts.has(script) => :own
    else => :other
  }
}

// This mark turns a digit into an emoji.
const keycap = "\u{20e3}"

data Span { start: Int, end: Int }

// Where the words are in a run, which is what stands between spaces. That's usually one word. In
// unspaced writing, each stretch that has none of its own letters may hold one, from its first
// digit, Latin letter or currency sign to its last digit or Latin letter.
fn word_spans(run: Str) -> List<Span> {
  if not is_unspaced(run) { return [Span { start: 0, end: run.size }] }

  var spans = List<Span>(), start: Int? = none
  for (at, character) in unicode.char_indices(run) {
    match role_of(character) {
      :own => start = none
      :currency => start = start else unicode.grapheme_start(run, at)
      :digit_or_latin => {
        from = unicode.grapheme_start(run, at)
        letter = unicode.first_graphemes(run[from..], 1)
        if letter.ends_with(keycap) { continue }

        // The stretch's word so far gives way to this longer one.
        span = Span { start: start else from, end: from + letter.size }
        if spans.last()?.start == span.start { _ = spans.pop() }
        spans.push(span)
        start = span.start
      }
      :other => {}
    }
  }

  spans
}

pub fn words_in(run: Str) -> List<Str> { word_spans(run).map(span => run[span.start..span.end]) }

// Breaks text into lines that fit in `room`. It keeps the writer's own line breaks. A word that's
// too wide is broken, unless it's listed in `whole`, and then it gets a line to itself.
pub fn Font.wrap(self, text: Str, size: Int, room: Int, whole: [Str] = []) -> List<Text> {
  if text.trim().is_empty() { return [] }

  var lines = List<Text>()
  for paragraph in text.trim().split('\n') {
    var line = ""
    for run in paragraph.words() {
      longer = if line.is_empty() { Text(run) } else { "{line} {run}" }
      if @width(longer, size) <= room {
        line = longer
        continue
      }

      if not line.is_empty() { lines.push(line) }
      line = @break_run(run, size, room, whole, edit lines)
    }

    lines.push(line)
  }

  lines
}

// Adds the pieces of a run that fill a line each, and returns what's left of it. A line may end
// after any letter, except inside a word that fits on one or is listed in `whole`.
fn Font.break_run(
  self,
  run: Str,
  size: Int,
  room: Int,
  whole: [Str],
  edit lines: List<Text>,
) -> Text {
  unbroken = word_spans(run).filter(span => {
    word = run[span.start..span.end]
    whole.has(word) or @width(word, size) <= room
  })

  var piece = "", thousandths = 0, end = 0, next = 0
  for letter in unicode.graphemes(run) {
    end += letter.size
    var part = letter, width = @letter_width(letter)

    // Such a word is placed all at once, when its last letter comes.
    if unbroken.get(next) is some(span) and end > span.start {
      if end < span.end { continue }
      next += 1
      part = run[span.start..end]
      width = @thousandths(part)
    }

    thousandths += width
    if not piece.is_empty() and thousandths * size > room * 1000 {
      lines.push(replace(edit piece, ""))
      thousandths = width
    }

    piece.add(part)
  }

  piece
}
