// The two pages that go to the printer, and the dialog that explains them.
import browser
import icons { Icon }
import json { Json }
import storage
import widgets/dialog
import ../pictures
import ../rules/folds { Side }
import ../rules/instructions
import ../studio
import ./artwork { PanelArt }
import ./picture_intake
import ./warnings

// A mark is long enough to show past the edge that a printer leaves blank.
const mark_length = 90

table Flip   | label: Str {
  short_edge | "Short edge"
  long_edge  | "Long edge"
}

Flip is Json

// This belongs to the printer, so it isn't part of the flyer or its file.
live flip = storage.slot("flip", Flip.short_edge)

// A picture that the browser has yet to decode would print blank.
fn wait_for_pictures() {
  await until not pictures.is_loading and not picture_intake.is_busy
  if studio.draft.images().is_empty() { return }

  await next_draw()
  for element in document.query_selector_all(".printout image").list() {
    await (element.as<SVGImageElement>() else continue).decode() catch _ { continue }
  }
}

pub view PrintButton() {
  var is_open = false

  action print() {
    skip if running

    await wait_for_pictures()

    // A dialog that's still open would be printed in place of the flyer.
    @is_open = false
    await next_draw()
    Window.print()
  }

  fn cancel() {
    print.stop()
    @is_open = false
  }

  <button class="primary" on.click={@is_open = true}><Icon name={icons.printer}/>"Print…"</button>
  if @is_open {
    <dialog.Dialog class="print-dialog" aria-label="Print your flyer" on.close={cancel()}>
      <h2>"Print your flyer"</h2>
      <div class="proofs">
        for side in Side.all key side { <PrintedSide side={side}/> }
      </div>
      <Reminders/>
      <Advice/>
      <footer class="row">
        <span class="muted" role="status">
          if print.running { "Waiting for your pictures…" }
        </span>
        <button class="end" on.click={cancel()}>"Cancel"</button>
        <button class="primary" on.click={print()}>
          if warnings.all.is_empty() { "Print" } else { "Print anyway" }
        </button>
      </footer>
    </dialog.Dialog>
  }
}

view Reminders() {
  if warnings.all.is_empty() { return }
  <ul class="reminders">
    for warning in warnings.all key warning.subject() { <li>{warning.sentence()}</li> }
  </ul>
}

view Advice() {
  <div class="advice">
    <div class="stack">
      <h3>"Print"</h3>
      <p>"Use {studio.sheet.paper.label} paper, on both sides, at 100% scale with no margins."</p>
      <label>
        "My printer flips the sheet on its"
        <select value={@flip.value} on.change={@flip.set(value)}>
          for choice in Flip.all key choice { <option value={choice.name}>{choice.label}</option> }
        </select>
      </label>
    </div>
    <div class="stack">
      <h3>"Fold"</h3>
      <p>"Lay the sheet the right way up, with the cover against the table."</p>
      <ol>
        for sentence in instructions.in_words(studio.sheet) { <li>{sentence}</li> }
      </ol>
    </div>
  </div>
}

// This shows only on paper. It's always drawn, so that the browser's own Print command works too.
pub view Printout() {
  <div class="printout paper-{studio.sheet.paper.name}">
    for side in Side.all key side { <PrintedSide side={side}/> }
  </div>
}

view PrintedSide(side: Side) {
  size = studio.sheet.paper

  // A sheet that's flipped on its long edge comes back with its top at the bottom.
  turn = if side == :inside and @flip.value == :long_edge { 180 } else { 0 }

  <svg
    class={side.name}
    width="{F64(size.width) / 10.0}mm"
    height="{F64(size.height) / 10.0}mm"
    viewBox="0 0 {size.width} {size.height}"
    role="img"
    aria-label="{side.label}, with fold marks"
  >
    <g transform="rotate({turn} {F64(size.width) / 2.0} {F64(size.height) / 2.0})">
      for number in studio.sheet.panels_on(side) { <PanelArt number={number}/> }
      for at, x in instructions.fold_marks(studio.sheet, side) key at {
        <path class="fold-mark" d="M{x} 0 v{mark_length} M{x} {size.height} v-{mark_length}"/>
        if side == :inside {
          <text class="fold-number" x={x + 8} y={mark_length - 8}>"{at + 1}"</text>
        }
      }
    </g>
  </svg>
}
