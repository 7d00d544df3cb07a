// The flyer that's being made, and the changes that the views can ask for.
import ./rules/blocks { Block, Kind }
import ./rules/cutting
import ./rules/flyer { Flyer }
import ./rules/folds { Fold }
import ./rules/layout
import ./rules/paper { Paper, Weight }
import ./rules/rearranging
import ./rules/samples
import ./rules/themes { Theme }

pub var draft = samples.bakery()
pub live sheet = @draft.sheet()
pub live theme = @draft.theme
pub live placed = layout.lay_out(@draft)
pub live clashes = cutting.clashes(@sheet, @placed)
pub live crowded = layout.crowded_panels(@placed)

var selected_id: Int? = none
pub live selected = @draft.items.first_where(item => item.id == @selected_id)

pub fn select(id: Int?) { @selected_id = id }

fn change(make_change: fn(edit Flyer)) { make_change(edit @draft) }

pub fn choose_fold(fold: Fold) { change(it => rearranging.change_fold(edit it, fold)) }
pub fn choose_paper(size: Paper) { change(it => it.paper = size) }
pub fn choose_weight(weight: Weight) { change(it => it.weight = weight) }
pub fn choose_theme(choice: Theme) { change(it => it.theme = choice) }

pub fn add(kind: Kind, panel: Int, index: Int) {
  var id: Int? = none
  change(it => id = it.add(kind.example(), panel, index))
  select(id)
}

pub fn move(id: Int, panel: Int, index: Int) { change(it => it.move(id, panel, index)) }
pub fn remove(id: Int) { change(it => it.remove(id)) }

pub fn rewrite(id: Int, reword: fn(edit Block)) {
  var block = (@draft.item(id) else return).block
  reword(edit block)
  change(it => it.rewrite(id, block))
}
