import ../edits
import ../rules/folds { Fold }
import ../studio

pub view FoldPicker() {
  <div class="fold-picker" role="group" aria-label="Fold">
    for fold in Fold.all key fold {
      <button
        class="plain"
        aria-label="{fold.label} fold"
        aria-pressed={fold == studio.sheet.fold}
        on.click={edits.choose_fold(fold)}
      >
        <Sketch fold={fold}/>
        <span><b>{fold.label}</b><small>{fold.summary}</small></span>
      </button>
    }
  </div>
}

// Where the edges and creases of a half-open flyer touch the table that it stands on.
fn footprint(fold: Fold) -> List<(Int, Int)> {
  match fold {
    :half => [(6, 42), (24, 32), (42, 42)]
    :roll => [(3, 42), (17, 31), (43, 33), (27, 43)]
    :zigzag => [(3, 42), (17, 32), (31, 42), (45, 32)]
    :gate => [(18, 44), (3, 36), (24, 30), (45, 36), (30, 44)]
  }
}

view Sketch(fold: Fold) {
  points = footprint(fold)
  leaves = List.filled_by(fold.leaves, leaf => (points[leaf], points[leaf + 1]))

  <svg viewBox="0 0 48 48" aria-hidden="true">
    // The farthest leaf is drawn first.
    for at, (from, to) in leaves.sorted_by(leaf => leaf.0.1 + leaf.1.1) key at {
      <path
        class.shaded={from.1 > to.1}
        d="M{from.0} {from.1} L{to.0} {to.1} v-26 L{from.0} {from.1 - 26} z"
      />
    }
  </svg>
}
