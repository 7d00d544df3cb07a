// The flyer that's on the page, which is saved in the browser, and its layout. Views read it here,
// and change it through edits.stet.
import page
import storage
import ./other_tabs
import ./rules/flyer { Flyer }
import ./rules/layout
import ./rules/samples

var first_flyer = with_new_identity(samples.bakery())

live store = storage.slot("flyer", @first_flyer, on.outside_change: hear_other_tab())

pub live is_unreadable = @store.is_unreadable
pub live has_save_failed = @store.has_failed

// An older version of the page saved no identity, and without one each edit would make it another
// flyer.
pub live draft = @store.value.with_lasting_identity()

pub live sheet = @draft.sheet()
pub live theme = @draft.theme
pub live placed = layout.lay_out(@draft)

// The flyer as it was before another tab's latest save.
var last_shown = @draft

// A blank flyer, a sample or a file is never a version of an earlier flyer, however like one it is.
pub fn with_new_identity(card: Flyer) -> Flyer { card.known_as(page.uuid()) }

// Takes in any save that this tab has missed.
pub fn read_again() { @store.read_again() }

// Only history.stet should call this, or Undo would miss the change.
pub fn save(card: Flyer) {
  // Once a save has failed, this tab hears nothing of what others save. `set` would write over
  // that.
  @store.change(it => it = copy card)
  @last_shown = card
}

fn hear_other_tab() {
  other_tabs.follow(@last_shown, @draft)
  @last_shown = @draft
}
