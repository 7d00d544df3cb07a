// The flyer that's being made, which is saved in the browser.
import page
import storage
import extra/undo { History }
import widgets/toasts
import ./rules/cutting
import ./rules/flyer { Flyer }
import ./rules/layout
import ./rules/samples
import ./rules/two_tabs
import ./sitting

var first_flyer = with_new_identity(samples.bakery())

live store = storage.slot("flyer", @first_flyer, on.outside_change: follow_other_tab())

data Version { sitting: Int, card: Flyer }

var history = History<Version>.new(max_steps: 200)

// The block that's being typed in. All of that typing is one step to undo.
var typing_in: Int? = none

pub live can_undo = @history.can_undo()
pub live can_redo = @history.can_redo()

// An older version of the page saved no identity, and without one each edit would make it another
// flyer.
pub live draft = @store.value.with_lasting_identity()

pub live is_unreadable = @store.is_unreadable
pub live sheet = @draft.sheet()
pub live theme = @draft.theme
pub live placed = layout.lay_out(@draft)
pub live clashes = cutting.clashes(@sheet, @placed)
pub live crowded = layout.crowded_panels(@placed)
pub live broken_words = layout.broken_words(@placed)

var selected_id: Int? = none
pub live selected = @draft.items.first_where(item => item.id == @selected_id)

// The flyer as it was before another tab's latest save.
var last_shown = @draft

pub fn select(id: Int?) {
  @selected_id = id
  @typing_in = none
}

fn current_version() -> Version { Version { sitting: sitting.current, card: @draft } }

// A blank flyer, a sample or a file is never a version of an earlier flyer, however like one it is.
pub fn with_new_identity(card: Flyer) -> Flyer { card.known_as(page.uuid()) }

pub fn read_again() { @store.read_again() }

// Once a save has failed, this tab hears nothing of what others save. `set` would write over that.
fn save(card: Flyer) {
  @store.change(it => it = copy card)
  @last_shown = card
}

// Undo mustn't take back what another tab has done, and a form mustn't turn to another block.
fn follow_other_tab() {
  @history.clear()
  @typing_in = none
  if @selected_id is some(id) and not two_tabs.is_same_block(@last_shown, @draft, id) {
    select(none)
  }

  if two_tabs.seems_replaced(@last_shown, @draft) { sitting.begin() }
  @last_shown = @draft
}

// A tab that the browser has frozen misses what others save, so this shows the saved flyer. If that
// isn't the one that she saw, `still_holds` is given both, and says whether her action can go
// ahead.
pub fn catch_up(still_holds: fn(Flyer, Flyer) -> Bool) -> Bool {
  seen = copy @draft
  @store.read_again()
  if @draft == seen or still_holds(seen, @draft) { return true }

  toasts.show(
    "The flyer was changed in another tab, so your change wasn't made. This is how it stands now.",
    kind: :warning,
    duration: 9s,
  )
  false
}

// Makes one step to undo. It doesn't look at what's saved, so its caller has to have done that.
pub fn change_as_shown(make_change: fn(edit Flyer), typed_block: Int? = none) {
  var changed = copy @draft
  make_change(edit changed)
  if changed == @draft { return }
  if typed_block is none or typed_block != @typing_in { @history.record(current_version()) }
  @typing_in = typed_block
  save(changed)
}

// The same, for a change that mustn't stand unless it's saved. If the save fails, this puts back
// the flyer and its history, and returns false.
pub fn change_as_shown_if_it_saves(make_change: fn(edit Flyer)) -> Bool {
  (before, steps) = (copy @draft, copy @history)
  change_as_shown(make_change)
  if not @store.has_failed { return true }

  @history = steps
  save(before)
  false
}

pub fn step_back() {
  if not catch_up((_, _) => false) { return }
  var version = current_version()
  if @history.undo(edit version) { restore(version) }
  @typing_in = none
}

pub fn step_forward() {
  if not catch_up((_, _) => false) { return }
  var version = current_version()
  if @history.redo(edit version) { restore(version) }
}

fn restore(version: Version) {
  sitting.resume(version.sitting)
  var restored = copy @draft
  restored.restore(version.card)
  save(restored)
}
