// A field that keeps as much as fits its limit, and says when that isn't all. It has no
// `maxlength`, since a browser that cuts by that doesn't tell the page.
import ../rules/limits { Entry }

// What the field held on each side of an entry that didn't fit.
data Cut { before: Text, after: Text }

pub view TextField(
  name: Literal,
  label: Str,
  text: Str,
  limit: Int,
  has_lines: Bool = false,
  hint: Str? = none,
  on.enter: Text,
) {
  var last_cut: Cut? = none
  var cuts = 0
  var before_composing: Text? = none

  fn enter(value: Text, event: TextEvent) {
    // A browser can't undo an entry once the page has changed it.
    if event.input_type == "historyUndo" and @last_cut is some(cut) and cut.after == text {
      return on.enter(cut.before)
    }

    before = @before_composing else Text(text)
    @before_composing = if event.is_composing { before } else { none }

    // Some browsers report a converted word twice, and the second time it has been cut already.
    if value != text or event.input_type == "insertFromPaste" { @last_cut = none }

    // Japanese is spelled out before it's converted, so it isn't measured until that's over.
    if event.is_composing { return on.enter(value) }

    caret = event.selection?.1 else value.size
    entered = Entry { head: value[..caret], tail: value[caret..] }
    kept = limits.keep(before, entered, limit)
    on.enter(kept.text())
    if kept != entered {
      @last_cut = Cut { before, after: kept.text() }
      @cuts += 1
      Window.place_caret("field-{name}", kept.head)
    }
  }

  <div>
    <label class.inline={not has_lines}>
      {label}
      if has_lines {
        <textarea
          id="field-{name}"
          aria-describedby="limit-{name}"
          value={text}
          on.input={enter(value, event)}
          on.compositionend={enter(value, event)}
        ></textarea>
      } else {
        <input
          id="field-{name}"
          aria-describedby="limit-{name}"
          value={text}
          on.input={enter(value, event)}
          on.compositionend={enter(value, event)}
        />
      }
      if hint is some(words) { <small>{words}</small> }
    </label>
    <div id="limit-{name}" role="alert">
      if @last_cut?.after == text {
        // The key makes it a new message each time, so that each loss is announced.
        <p class="danger" key={@cuts}>
          "The end of what you entered was left out. The limit is {limit.with_commas()} characters."
        </p>
      }
    </div>
  </div>
}
