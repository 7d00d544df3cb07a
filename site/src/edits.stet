// The changes to the flyer that the views can ask for. Each first looks at what's saved.
import ./history
import ./other_tabs
import ./rules/blocks { Block, Kind }
import ./rules/flyer { Flyer }
import ./rules/folds { Fold }
import ./rules/paper { Paper, Weight }
import ./rules/rearranging
import ./rules/safe_spots { Spot }
import ./rules/themes { Theme }
import ./rules/tray_choice
import ./rules/two_tabs
import ./selection
import ./studio

// This is for a change that names no block or panel, and so suits whatever flyer is saved.
fn reread_and_change(make_change: fn(edit Flyer)) {
  studio.read_again()
  history.change_as_shown(make_change)
}

pub fn choose_fold(fold: Fold) {
  if fold != studio.draft.fold {
    reread_and_change(it => rearranging.change_fold(edit it, fold))
  }
}

pub fn choose_paper(size: Paper) { reread_and_change(it => it.paper = size) }
pub fn choose_weight(weight: Weight) { reread_and_change(it => it.weight = weight) }
pub fn choose_theme(choice: Theme) { reread_and_change(it => it.theme = choice) }
pub fn start_at_top(is_on: Bool) { reread_and_change(it => it.starts_at_top = is_on) }

pub fn add(kind: Kind, panel: Int, index: Int) {
  if not other_tabs.catch_up((seen, saved) => two_tabs.is_same_panel(seen, saved, panel)) { return }
  var id: Int? = none
  history.change_as_shown(it => id = it.add(kind.example(), panel, index))
  selection.select(id)
}

pub fn add_where_there_is_room(kind: Kind) {
  studio.read_again()
  add(kind, tray_choice.emptiest_panel(studio.draft.fold, studio.placed), studio.placed.size)
}

// Returns false if the view was out of date, and nothing was moved.
pub fn move(id: Int, panel: Int, index: Int) -> ignorable Bool {
  is_sure = other_tabs.catch_up((seen, saved) => {
    two_tabs.is_untouched(seen, saved, id) and two_tabs.is_same_panel(seen, saved, panel)
  })

  if is_sure { history.change_as_shown(it => it.move(id, panel, index)) }
  is_sure
}

pub fn remove(id: Int) {
  if other_tabs.catch_up((seen, saved) => two_tabs.is_untouched(seen, saved, id)) {
    history.change_as_shown(it => it.remove(id))
  }
}

pub type Rescue = moved(Spot) | nowhere_safe | out_of_date

pub fn move_to_safety(coupon: Int) -> Rescue {
  if not other_tabs.catch_up((seen, saved) => two_tabs.is_untouched(seen, saved, coupon)) {
    return :out_of_date
  }

  var spot: Spot? = none
  history.change_as_shown(it => spot = safe_spots.move_to_safety(edit it, coupon))
  if spot is some(found) { :moved(found) } else { :nowhere_safe }
}

pub fn rewrite(id: Int, reword: fn(edit Block), is_typed: Bool = false) {
  shown = (studio.draft.item(id) else return).block
  var hers = copy shown
  reword(edit hers)

  // Another tab may have saved newer words in the block's other fields.
  var merged = copy hers
  is_sure = other_tabs.catch_up((seen, saved) => {
    found = saved.item(id) else return false
    merged = two_tabs.merge(shown, hers, found.block) else return false
    two_tabs.is_same_block(seen, saved, id)
  })

  if is_sure {
    history.change_as_shown(
      it => it.rewrite(id, merged),
      typed_block: if is_typed { id } else { none },
    )
  }
}
