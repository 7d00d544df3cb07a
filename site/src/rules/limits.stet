// How much a block's fields hold, and what's kept of an entry that doesn't fit. Characters are
// counted as a browser counts them, so an emoji is two or more.
import unicode

pub const title = 80
pub const body = 1500
pub const detail = 60

// A field's text, on each side of the caret.
pub data Entry { head: Text, tail: Text }

pub fn Entry.text(self) -> Text { @head + @tail }

// What's kept when a paste or a key has changed a field from `before` to `entered`. The new text
// ends at the caret, so that's where it's cut, and the words that were around it stay.
pub fn keep(before: Str, entered: Entry, limit: Int) -> Entry {
  claim result.tail == entered.tail and entered.head.starts_with(result.head)
  claim if entered.head.utf16_size() + entered.tail.utf16_size() <= limit { result == entered }
  claim result.head.utf16_size() + result.tail.utf16_size() <= limit
    or before.starts_with(result.head)

  room = limit - entered.tail.utf16_size()
  if entered.head.utf16_size() <= room { return entered }

  var fitting = entered.head[..0]
  for letter in unicode.graphemes(entered.head) {
    longer = entered.head.first_bytes(fitting.size + letter.size)
    if longer.utf16_size() > room { break }
    fitting = longer
  }

  // What she already had is never cut, even if it came from a file that's over the limit.
  earlier = before.first_bytes(before.size - entered.tail.size).common_prefix(entered.head)
  Entry { ..entered, head: if fitting.size > earlier.size { fitting } else { earlier } }
}
