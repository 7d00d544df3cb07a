// The list under New, Earlier flyers, and how one flyer takes the place of another.
import storage
import ./history
import ./rules/flyer { Flyer }
import ./rules/shelf
import ./selection
import ./sitting
import ./studio

live store = storage.slot("shelf", List<Flyer>(), shows_notice: false)

pub live entries = @store.value
pub live is_unreadable = @store.is_unreadable

pub fn read_again() { @store.read_again() }

pub data NoRoomToKeep { card: Flyer }

// Puts her flyer under Earlier flyers, and `other` on the page. If there's no room to keep hers,
// this fails and changes nothing, unless she has `given_up` that very one.
pub fn open(other: Flyer, given_up: Flyer?) {
  studio.read_again()
  hers = copy studio.draft
  if not shelf.is_worth_keeping(hers) { return replace(other) }

  listed_before = @store.change(it => {
    before = copy it
    kept = shelf.twin_of(it, hers) else hers
    shelf.put(edit it, kept)
    before
  })

  // If hers has pushed out the one that she's opening, that's lost unless it's saved on the page.
  is_pushed_out = listed_before.has(other) and not @entries.has(other)
  if not @store.has_failed and replace(other, must_be_saved: is_pushed_out) { return }

  // There's no room, so the list goes back to how it was.
  @store.change(it => it = copy listed_before)
  if studio.draft != given_up { fail NoRoomToKeep { card: copy studio.draft } }
  replace(other)
}

// Returns false only if `other` had to be saved and couldn't be, and then nothing has changed.
fn replace(other: Flyer, must_be_saved: Bool = false) -> ignorable Bool {
  // Its blocks are about to get new ids, after which it still has to be a version of its entry.
  arrival = other.with_lasting_identity()
  if not must_be_saved {
    history.change_as_shown(it => it.replace_with(arrival))
  } else if not history.change_as_shown_if_it_saves(it => it.replace_with(arrival)) {
    return false
  }

  sitting.begin()
  selection.select(none)
  true
}
