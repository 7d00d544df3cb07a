// Measures and wraps text without a browser, so that the rules know where every line is printed.
//
// The widths are those of Helvetica and Times, which Arial and Liberation share. Each line is drawn
// at the width that's worked out here, so it stays in its place even if a device has other fonts.
import unicode

pub type Font = sans | sans_bold | serif_bold | serif_italic

// These are in thousandths of the type's size, for the characters from the space to the tilde.
const sans_widths = [
  278, 278, 355, 556, 556, 889, 667, 191, 333, 333, 389, 584, 278, 333, 278, 278, 556, 556, 556,
  556, 556, 556, 556, 556, 556, 556, 278, 278, 584, 584, 584, 556, 1015, 667, 667, 722, 722, 667,
  611, 778, 722, 278, 500, 667, 556, 833, 722, 778, 667, 778, 722, 667, 611, 722, 667, 944, 667,
  667, 611, 278, 278, 278, 469, 556, 333, 556, 556, 500, 556, 556, 278, 556, 556, 222, 222, 500,
  222, 833, 556, 556, 556, 556, 333, 500, 278, 556, 500, 722, 500, 500, 500, 334, 260, 334, 584,
]

const sans_bold_widths = [
  278, 333, 474, 556, 556, 889, 722, 238, 333, 333, 389, 584, 278, 333, 278, 278, 556, 556, 556,
  556, 556, 556, 556, 556, 556, 556, 333, 333, 584, 584, 584, 611, 975, 722, 722, 722, 722, 667,
  611, 778, 722, 278, 556, 722, 611, 833, 722, 778, 667, 778, 722, 667, 611, 722, 667, 944, 667,
  667, 611, 333, 278, 333, 584, 556, 333, 556, 611, 556, 611, 556, 333, 611, 611, 278, 278, 556,
  278, 889, 611, 611, 611, 611, 389, 556, 333, 611, 556, 778, 556, 556, 500, 389, 280, 389, 584,
]

const serif_bold_widths = [
  250, 333, 555, 500, 500, 1000, 833, 278, 333, 333, 500, 570, 250, 333, 250, 278, 500, 500, 500,
  500, 500, 500, 500, 500, 500, 500, 333, 333, 570, 570, 570, 500, 930, 722, 667, 722, 722, 667,
  611, 778, 778, 389, 500, 778, 667, 944, 722, 778, 611, 778, 722, 556, 667, 722, 722, 1000, 722,
  722, 667, 333, 278, 333, 581, 500, 333, 500, 556, 444, 556, 444, 333, 500, 556, 278, 333, 556,
  278, 833, 556, 500, 556, 556, 444, 389, 333, 556, 500, 722, 500, 500, 444, 394, 220, 394, 520,
]

const serif_italic_widths = [
  250, 333, 420, 500, 500, 833, 778, 214, 333, 333, 500, 675, 250, 333, 250, 278, 500, 500, 500,
  500, 500, 500, 500, 500, 500, 500, 333, 333, 675, 675, 675, 500, 920, 611, 611, 667, 722, 611,
  611, 722, 722, 333, 444, 667, 556, 833, 667, 722, 611, 722, 611, 500, 556, 722, 611, 833, 611,
  556, 556, 389, 278, 389, 422, 500, 333, 500, 500, 444, 500, 444, 278, 500, 500, 278, 278, 444,
  278, 722, 500, 500, 500, 500, 389, 389, 278, 500, 444, 667, 444, 444, 389, 400, 275, 400, 541,
]

// An ASCII character that's about as wide as one that the tables don't have.
table lookalike(character: Char) -> Char {
  ' '..='~'                             => character
  '\u{a0}' or '\u{2009}' or '\u{202f}'  => ' '
  '\u{2010}' or '\u{2011}'              => '-'
  '‘' or '’' or '·' or 'ì'..='ï' or 'ı' => ','
  '“' or '”' or '•' or '°'              => 'r'
  'À'..='Þ' or 'Α'..='Ω' or 'А'..='Я'   => 'N'
  '–' or '€' or '\u{a1}'..='\u{1fff}'   => 'n'
  else                                  => 'W'
}

fn Font.advance(self, character: Char) -> Int {
  index = Int(lookalike(character)) - 32
  match self {
    :sans => sans_widths[index]
    :sans_bold => sans_bold_widths[index]
    :serif_bold => serif_bold_widths[index]
    :serif_italic => serif_italic_widths[index]
  }
}

// A letter is what a reader sees as one, such as a character with its accents, or a flag.
fn Font.letter_width(self, letter: Str) -> Int {
  first = letter.chars.first() else panic("a letter has a character")
  match unicode.display_width(letter) {
    // A browser draws a box for a control character, but nothing for the marks in pasted text.
    0 => if unicode.category(first) == :control { @advance('W') } else { 0 }
    1 => if unicode.is_default_ignorable(first) { 0 } else { @advance(first) }
    else => @advance('W')
  }
}

// These are always letters by themselves, and cover most Latin, Greek and Cyrillic text.
fn stands_alone(character: Char) -> Bool {
  character is ' '..='\u{ac}' | '\u{ae}'..='\u{2ff}' | '\u{370}'..='\u{482}'
    | '\u{2010}'..='\u{2027}'
}

fn Font.thousandths(self, text: Str) -> Int {
  var total = 0

  // Finding the letters is five times as slow, so it's left out where it isn't needed.
  if text.chars.all(stands_alone) {
    for character in text.chars { total += @advance(character) }
  } else {
    for letter in unicode.graphemes(text) { total += @letter_width(letter) }
  }

  total
}

pub fn Font.width(self, text: Str, size: Int) -> Int { (@thousandths(text) * size).ceil_div(1000) }

const unspaced_scripts: List<unicode.Script> = [
  :han, :hiragana, :katakana, :thai, :lao, :khmer, :myanmar, :tibetan,
]

// Whether this is writing that has no spaces between its words, and so may wrap at any letter. One
// such letter alone is taken for a unit, as in "1,299円".
pub fn is_unspaced(text: Str) -> Bool {
  var letters = 0
  for character in text.chars {
    if unspaced_scripts.has(unicode.script(character)) { letters += 1 }
  }

  letters > 1
}

// Breaks text into lines that fit in `room`. It keeps the writer's own line breaks. A word that's
// too wide is broken, unless it's listed in `whole`, and then it gets a line to itself.
pub fn Font.wrap(self, text: Str, size: Int, room: Int, whole: [Str] = []) -> List<Text> {
  if text.trim().is_empty() { return [] }

  var lines = List<Text>()
  for paragraph in text.trim().split('\n') {
    var line = ""
    for word in paragraph.words() {
      longer = if line.is_empty() { Text(word) } else { "{line} {word}" }
      if @width(longer, size) <= room {
        line = longer
        continue
      }

      if not line.is_empty() { lines.push(line) }
      line = if whole.has(word) { word } else { @break_word(word, size, room, edit lines) }
    }

    lines.push(line)
  }

  lines
}

// Adds the pieces of a word that fill a whole line each, and returns what's left of it.
fn Font.break_word(self, word: Str, size: Int, room: Int, edit lines: List<Text>) -> Text {
  var piece = "", thousandths = 0
  for letter in unicode.graphemes(word) {
    width = @letter_width(letter)
    thousandths += width
    if not piece.is_empty() and thousandths * size > room * 1000 {
      lines.push(replace(edit piece, ""))
      thousandths = width
    }

    piece.add(letter)
  }

  piece
}
