// The flyer that's being made, which is saved in the browser, and the changes that the views can
// ask for.
import storage
import extra/undo { History }
import ./rules/blocks { Block, Kind }
import ./rules/cutting
import ./rules/flyer { Flyer }
import ./rules/folds { Fold }
import ./rules/layout
import ./rules/paper { Paper, Weight }
import ./rules/rearranging
import ./rules/safe_spots { Spot }
import ./rules/samples
import ./rules/shelf
import ./rules/themes { Theme }

// Undo mustn't take back what another tab has done.
live store = storage.slot("flyer", samples.bakery(), on.outside_change: forget_history())
live shelf_store = storage.slot("shelf", List<Flyer>())

var history = History<Flyer>.new(max_steps: 200)

// The block that's being typed in. All of that typing is one step to undo.
var typing_in: Int? = none

pub live can_undo = @history.can_undo()
pub live can_redo = @history.can_redo()

pub live draft = @store.value
pub live earlier_flyers = @shelf_store.value
pub live sheet = @draft.sheet()
pub live theme = @draft.theme
pub live placed = layout.lay_out(@draft)
pub live clashes = cutting.clashes(@sheet, @placed)
pub live crowded = layout.crowded_panels(@placed)
pub live broken_words = layout.broken_words(@placed)

var selected_id: Int? = none
pub live selected = @draft.items.first_where(item => item.id == @selected_id)

pub fn select(id: Int?) {
  @selected_id = id
  @typing_in = none
}

fn change(make_change: fn(edit Flyer), typed_block: Int? = none) {
  @store.read_again()
  var changed = copy @draft
  make_change(edit changed)
  if changed == @draft { return }
  if typed_block is none or typed_block != @typing_in { @history.record(@draft) }
  @typing_in = typed_block
  @store.set(changed)
}

fn forget_history() {
  @history.clear()
  @typing_in = none
}

pub fn step_back() {
  @store.read_again()
  var version = copy @draft
  if @history.undo(edit version) { restore(version) }
  @typing_in = none
}

pub fn step_forward() {
  @store.read_again()
  var version = copy @draft
  if @history.redo(edit version) { restore(version) }
}

fn restore(version: Flyer) {
  var restored = copy @draft
  restored.restore(version)
  @store.set(restored)
}

pub fn choose_fold(fold: Fold) {
  if fold != @draft.fold { change(it => rearranging.change_fold(edit it, fold)) }
}

pub fn choose_paper(size: Paper) { change(it => it.paper = size) }
pub fn choose_weight(weight: Weight) { change(it => it.weight = weight) }
pub fn choose_theme(choice: Theme) { change(it => it.theme = choice) }

pub fn add(kind: Kind, panel: Int, index: Int) {
  var id: Int? = none
  change(it => id = it.add(kind.example(), panel, index))
  select(id)
}

pub fn move(id: Int, panel: Int, index: Int) { change(it => it.move(id, panel, index)) }
pub fn remove(id: Int) { change(it => it.remove(id)) }

pub fn move_to_safety(coupon: Int) -> Spot? {
  var spot: Spot? = none
  change(it => spot = safe_spots.move_to_safety(edit it, coupon))
  spot
}

pub fn rewrite(id: Int, reword: fn(edit Block), is_typed: Bool = false) {
  // The block is read inside the change, since another tab may have saved newer words in it.
  change(
    it => {
      var block = (it.item(id) else return).block
      reword(edit block)
      it.rewrite(id, block)
    },
    typed_block: if is_typed { id } else { none },
  )
}

pub fn open(other: Flyer) {
  @store.read_again()
  replaced = copy @draft
  if shelf.is_worth_keeping(replaced) {
    @shelf_store.change(it => {
      kept = shelf.twin_of(it, replaced) else replaced
      shelf.put(edit it, kept)
    })
  }

  change(it => it.replace_with(other))
  select(none)
}

// The paper stays as it is, since that's what the owner has in her printer.
pub fn start_from(take template: Flyer) {
  template.paper = @draft.paper
  template.weight = @draft.weight
  open(template)
}
