// Flyers are written here as a string for each panel, with a letter for each block on it.
import ./blocks { Block }
import ./flyer { Flyer }
import ./folds { Fold }

pub fn lettered(fold: Fold, panels: [Str]) -> Flyer {
  var made = Flyer(fold)
  for panel, titles in panels {
    for title in titles.chars { made.append(Block(:note, "{title}"), panel) }
  }

  made
}

pub fn letters(shown: Flyer) -> List<Text> {
  List.filled_by(shown.fold.panel_count(), panel => {
    shown.items_on(panel).map(item => item.block.title).join("")
  })
}
