// Where the flyer's text will be hard to read: panels that are too full, and words that are broken.
import ./blocks { Block }
import ./layout { Placed }
import ./pen { smallest_size }

// Below this zoom, the smallest type is less than about 7 points.
const readable_zoom = 63

pub spec fn is_crowded(all: [Placed], panel: Int) -> Bool {
  any placed in all {
    placed.panel == panel
      and (placed.zoom < readable_zoom
        or any line in placed.art.lines { line.size < smallest_size })
  }
}

// The panels whose type had to shrink so far that it's hard to read.
pub fn crowded_panels(all: [Placed]) -> List<Int> {
  claim every panel: Int { result.has(panel) == is_crowded(all, panel) }

  // On any other panel every line is at least 6.8 points. An inch is 72 points, or 25.4 mm.
  claim every placed in all {
    result.has(placed.panel) or every line in placed.art.lines { line.size * 720 >= 68 * 254 }
  }

  var panels = List<Int>()
  for placed in all {
    // A heading with a long word shrinks further than the rest, so the zoom doesn't tell all.
    is_hard_to_read =
      placed.zoom < readable_zoom or placed.art.lines.any(line => line.size < smallest_size)
    if is_hard_to_read and not panels.has(placed.panel) { panels.push(placed.panel) }
  }

  panels
}

// The first word of a block that's too long to print on one line.
pub data BrokenWord { key id: Int, panel: Int, block: Block, word: Text }

pub fn broken_words(all: [Placed]) -> List<BrokenWord> {
  all.filter_map(placed => {
    word = try placed.art.broken_word
    BrokenWord { id: placed.id, panel: placed.panel, block: placed.block, word }
  })
}
