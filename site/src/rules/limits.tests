fn kept_of(head: Str, added: Str, tail: Str, limit: Int) -> Text {
  keep("{head}{tail}", Entry { head: "{head}{added}", tail }, limit).text()
}

test "a paste loses its own end, and not the words after it" {
  expect kept_of("ab", "12345", "yz", 6) == "ab12yz"
}

test "a cut never falls inside a letter" {
  expect kept_of("a", "🍕🍕", "", 4) == "a🍕"
  expect kept_of("a", "e\u{301}", "", 2) == "a"
  expect kept_of("", "営業時間", "", 3) == "営業時"
}

test "a mark that doesn't fit leaves the letter that it was typed on" {
  expect kept_of("ท", "\u{e35}", "", 1) == "ท"
}

test "text from a file that's over the limit can be shortened, but not added to" {
  expect keep("abcdef", Entry { head: "ab", tail: "def" }, 3).text() == "abdef"
  expect kept_of("abc", "1", "def", 3) == "abcdef"
  expect keep("abcdef", Entry { head: "1234567", tail: "" }, 3).text() == "123"
}

test "any entry keeps what was there, and adds as much as fits" (
  head: Text,
  added: Text,
  tail: Text,
  spare: u8,
) {
  limit = head.utf16_size() + tail.utf16_size() + Int(spare) % 8
  entered = Entry { head: head + added, tail }
  kept = keep(head + tail, entered, limit)
  expect kept.head.starts_with(head) and kept.text().utf16_size() <= limit
  if kept != entered {
    start = unicode.grapheme_start(entered.head, kept.head.size)
    one_more = entered.head[..start] + unicode.first_graphemes(entered.head[start..], 1)
    expect one_more.utf16_size() + tail.utf16_size() > limit
  }
}
