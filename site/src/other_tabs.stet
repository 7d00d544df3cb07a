// Keeps this tab in step with the others, which share its saved flyer. What it can be sure of is
// decided in rules/two_tabs.stet.
import widgets/toasts
import ./history
import ./rules/flyer { Flyer }
import ./rules/two_tabs
import ./selection
import ./sitting
import ./studio

// Another tab has turned `seen` into `saved`. Undo mustn't take that back, and a form mustn't turn
// to another block.
pub fn follow(seen: Flyer, saved: Flyer) {
  history.clear()
  if selection.selected_id is some(id) and not two_tabs.is_same_block(seen, saved, id) {
    selection.select(none)
  }

  if two_tabs.seems_replaced(seen, saved) { sitting.begin() }
}

// A tab that the browser has frozen misses what others save, so this shows the saved flyer. If that
// isn't the one that she saw, `still_holds` is given both, and says whether her action can go
// ahead.
pub fn catch_up(still_holds: fn(Flyer, Flyer) -> Bool) -> Bool {
  seen = copy studio.draft
  studio.read_again()
  if studio.draft == seen or still_holds(seen, studio.draft) { return true }

  toasts.show(
    "The flyer was changed in another tab, so your change wasn't made. This is how it stands now.",
    kind: :warning,
    duration: 9s,
  )
  false
}
