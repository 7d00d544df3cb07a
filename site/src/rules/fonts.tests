test "a line is as wide as its letters" {
  expect Font.sans.width("Hi", 1000) == 722 + 222
  expect Font.serif_bold.width("Hi", 100) == 106
  expect Font.sans.width("café", 1000) == Font.sans.width("cafe", 1000)
}

test "text wraps between words, and where the writer began a line" {
  room = Font.sans.width("warm rye", 40)
  expect Font.sans.wrap("warm rye bread", 40, room) == ["warm rye", "bread"]
  expect Font.sans.wrap("warm rye", 40, room - 1) == ["warm", "rye"]
  expect Font.sans.wrap("a\n\nb\n", 40, room) == ["a", "", "b"]
  expect Font.sans.wrap(" \n ", 40, room) == []
}

test "a word that's longer than a line is broken" {
  expect Font.sans.wrap("a 1234567 b", 1000, 3 * 556) == ["a", "123", "456", "7 b"]
}

test "wrapping loses no letters, and every line fits" (font: Font, text: Text, extra: u8) {
  room = 50 + Int(extra)
  lines = font.wrap(text, 40, room)
  expect lines.all(line => font.width(line, 40) <= room)
  expect lines.join(" ").words().list().join("") == text.words().list().join("")
}

test "invisible marks in pasted text are kept, and take no room" {
  expect Font.sans.wrap("\u{feff}", 40, 50) == ["\u{feff}"]
  expect Font.sans.width("\u{feff}cafe\u{301}", 1000) == Font.sans.width("cafe", 1000)
  expect Font.sans.wrap("a\r\nb", 40, 50) == ["a", "b"]
}
