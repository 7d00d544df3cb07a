test "a line is as wide as its letters" {
  expect Font.sans.width("Hi", 1000) == 722 + 222
  expect Font.serif_bold.width("Hi", 100) == 106
  expect Font.sans.width("café", 1000) == Font.sans.width("cafe", 1000)
}

test "text wraps between words, and where the writer began a line" {
  room = Font.sans.width("warm rye", 40)
  expect Font.sans.wrap("warm rye bread", 40, room) == ["warm rye", "bread"]
  expect Font.sans.wrap("warm rye", 40, room - 1) == ["warm", "rye"]
  expect Font.sans.wrap("a\n\nb\n", 40, room) == ["a", "", "b"]
  expect Font.sans.wrap(" \n ", 40, room) == []
}

test "a word that's longer than a line is broken" {
  expect Font.sans.wrap("a 1234567 b", 1000, 3 * 556) == ["a", "123", "456", "7 b"]
}

test "wrapping loses no letters, and every line fits" (font: Font, text: Text, extra: u8) {
  room = 50 + Int(extra)
  lines = font.wrap(text, 40, room)
  expect lines.all(line => font.width(line, 40) <= room)
  expect lines.join(" ").words().list().join("") == text.words().list().join("")
}

test "invisible marks in pasted text are kept, and take no room" {
  expect Font.sans.wrap("\u{feff}", 40, 50) == ["\u{feff}"]
  expect Font.sans.width("\u{feff}cafe\u{301}", 1000) == Font.sans.width("cafe", 1000)
  expect Font.sans.wrap("a\r\nb", 40, 50) == ["a", "b"]
}

// Each line is drawn at its measured width, so one that's measured too wide is stretched.
test "a family or a flag is as wide as any other emoji" {
  expect Font.sans.width(each("👨‍👩‍👧‍👦", "🇮🇹", "👍🏽"), 1000) == Font.sans.width("🍕", 1000)
}

test "a French price is no wider for its unbreakable spaces" {
  expect Font.sans.width("1\u{202f}200\u{a0}€", 1000) == Font.sans.width("1 200 €", 1000)
}

test "a Thai letter keeps its vowel and its tone mark" {
  expect Font.sans.wrap("ที่นี่ดี", 1000, 2 * 556) == ["ที่นี่", "ดี"]
}

// What a reader sees as one letter or one space, beside a single character that's as wide.
table Letter   | written: Str        | plain: Str {
  latin        | "x"                 | "x"
  accented     | "e\u{301}"          | "e"
  hyphenable   | "r\u{ad}"           | "r"
  joined       | "r\u{2060}"         | "r"
  thai         | "ท\u{e35}\u{e48}"   | "ท"
  hebrew       | "ש\u{5b8}\u{5c1}"   | "ש"
  arabic       | "خ\u{64e}"          | "خ"
  korean       | "\u{1112}\u{1161}"  | "하"
  kana         | "か\u{3099}"        | "が"
  family       | "👨‍👩‍👧‍👦"                | "🍕"
  flag         | "🇮🇹"                | "🍕"
  skin_tone    | "👍🏽"                | "🍕"
  keycap       | "1\u{fe0f}\u{20e3}" | "🍕"
  fixed_space  | "\u{a0}"            | "."
  narrow_space | "\u{202f}"          | "."
  fixed_hyphen | "\u{2011}"          | "-"
}

test "a word is measured and broken by the letters that a reader sees" (
  font: Font,
  letters: List<Letter>,
  extra: u8,
) {
  (written, plain) = (letters.map(it => Text(it.written)), letters.map(it => Text(it.plain)))
  expect font.width(written.join(""), 40) == font.width(plain.join(""), 40)

  // The lines have the same letters as they would if each were a single character.
  room = 50 + Int(extra)
  var start = 0
  expect font.wrap(written.join(""), 40, room) == font.wrap(plain.join(""), 40, room).map(line => {
    start += line.char_count()
    written[start - line.char_count()..start].join("")
  })
}

test "the quick way to measure agrees with the full one, wherever it's used" (font: Font) {
  for code in 0..0x3000 {
    character = Char.of(code) else continue
    if not stands_alone(character) { continue }
    expect unicode.grapheme_count("a{character}{character}a") == 4
    expect font.advance(character) == font.letter_width("{character}")
  }
}

test "unspaced writing has words in it, such as times, prices and addresses" {
  expect words_in("営業は（11:30〜14:00）です。") == ["11:30〜14:00"]
  expect words_in("ケーキ、¥1,299！コーヒー300円") == ["¥1,299", "300"]
  expect words_in("電話０３－１２３４まで") == ["０３－１２３４"]
  expect words_in("詳しくはhttps://a.example/cafe\u{301}/へ") == ["https://a.example/cafe\u{301}"]
  expect words_in("ราคา฿๑,๒๙๙เท่านั้น") == ["฿๑,๒๙๙"]
  expect words_in("1\u{fe0f}\u{20e3}毎朝、$や€で…") == []
}

test "anything else between spaces is one word" {
  run = each("(11:30)", "1,299円", "ที่5", "백이십구만구천원")
  expect words_in(run) == [run]
}

test "the letters around such a word wrap as they come" {
  room = Font.sans.width("あい123", 40)
  expect Font.sans.wrap("あい123円です", 40, room) == ["あい123", "円です"]
  expect Font.sans.wrap("あいう123円です", 40, room) == ["あいう", "123円で", "す"]
  expect Font.sans.wrap("あ1234567です", 40, room, whole: ["1234567"]) == ["あ", "1234567", "です"]
  expect Font.sans.wrap("あ1234567です", 40, room) == ["あ1234", "567です"]
}

test "wrapping unspaced writing loses no letter, whatever is in it" (text: Text, extra: u8) {
  run = "です{text.words().list().join("の")}"
  expect Font.sans.wrap(run, 40, 50 + Int(extra)).join("") == run
}
