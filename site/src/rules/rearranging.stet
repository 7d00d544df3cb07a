// Decides where the blocks go when the owner chooses another fold.
import ./designs
import ./flyer { Flyer, Item, cover }
import ./folds { Fold }
import ./layout
import ./sheet { Sheet }

// This makes blocks that shared a panel stay together, unless parting them evens things out well.
const cost_of_parting = 200_000

pub fn change_fold(edit changing: Flyer, fold: Fold) {
  claim changing.fold == fold and changing.has_identity_and_settings_of(old changing)

  // Every block is kept, word for word and in order, and the cover has just what it had.
  claim changing.items.map(item => item.id) == (old changing.items).map(item => item.id)
  claim changing.items.map(item => item.block) == (old changing.items).map(item => item.block)
  claim changing.items_on(cover) == (old changing).items_on(cover)

  // Between a roll and a zigzag, which have as many panels, no block moves.
  claim if fold.panel_count() == old changing.fold.panel_count() {
    changing.items == old changing.items
  }

  proposed = changing.known_arrangement(fold) else propose(changing, fold)
  changing.refold(fold, proposed)
}

// Only a proof calls this, and to a proof it's none if the call doesn't return.
fn in_fold(source: Flyer, fold: Fold) -> Flyer? {
  var changed = source
  change_fold(edit changed, fold)
  changed
}

// Trying a fold and going straight back puts every block where the owner had it.
pub proof fn a_fold_can_be_tried(source: Flyer, fold: Fold) {
  claim if in_fold(source, fold) is some(tried) and in_fold(tried, source.fold) is some(back) {
    back.items == source.items
  }
}

// The first and last panels keep their blocks, and the rest are spread over the panels between.
fn propose(source: Flyer, fold: Fold) -> List<Int> {
  last = source.fold.panel_count() - 1
  middle = source.items.filter(item => cover < item.panel < last)
  room = layout.room_on(Sheet { ..source.sheet(), fold }, 1)
  heights = middle.map(item => {
    designs.full_picture_height(item.block, room.width).map(height => min(height, room.height))
      else designs.draw(item.block, room.width, 100, source.theme.headings).height
  })

  var panels = List.filled(source.items_on(cover).size, cover)
  for at, size in share_out(middle, heights, fold.panel_count() - 2) {
    panels.grow_by(size, at + 1)
  }

  panels.grow_by(source.items_on(last).size, fold.panel_count() - 1)
  panels
}

// How many items each panel gets, and how uneven that is.
data Shares { sizes: List<Int>, cost: Int }

// Cuts the items into runs whose heights are as even as they can be.
fn share_out(items: [Item], heights: [Int], runs: Int) -> List<Int> {
  // best[n] is the best way to share the first n items among the runs so far.
  var best = List.filled_by(items.size + 1, end => {
    Shares { sizes: [end], cost: run_cost(items, heights, 0, end) }
  })

  for _ in 1..runs {
    best = List.filled_by(items.size + 1, end => with_another_run(best, items, heights, end))
  }

  best[items.size].sizes
}

// In a tie the new run is the shortest, so panels that have to be empty come after the full ones.
fn with_another_run(best: [Shares], items: [Item], heights: [Int], end: Int) -> Shares {
  var size = 0, cost = best[end].cost
  for start in reverse 0..end {
    total = best[start].cost + run_cost(items, heights, start, end)
    if total < cost { (size, cost) = (end - start, total) }
  }

  Shares { sizes: best[end - size].sizes + [size], cost }
}

fn run_cost(items: [Item], heights: [Int], start: Int, end: Int) -> Int {
  parts_neighbors = 0 < start < end and items[start - 1].panel == items[start].panel
  heights[start..end].sum().pow(2) + if parts_neighbors { cost_of_parting } else { 0 }
}
