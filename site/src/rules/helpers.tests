// Flyers are written here as a string for each panel, with a letter for each block on it.
import ./blocks { Block, OwnPicture }
import ./flyer { Flyer }
import ./folds { Fold }
import ./images { Image, PictureSize, Pixels }

pub fn lettered(fold: Fold, panels: [Str]) -> Flyer {
  var made = Flyer(fold)
  for panel, titles in panels {
    for title in titles.chars { made.append(Block(:note, "{title}"), panel) }
  }

  made
}

pub fn letters(shown: Flyer) -> List<Text> {
  List.filled_by(shown.fold.panel_count(), panel => {
    shown.items_on(panel).map(item => item.block.title).join("")
  })
}

pub fn photo(width: Pixels, height: Pixels, size: PictureSize = :large) -> Block {
  image = Image { digest: "{width}x{height}", width, height }
  Block { ..blocks.own_picture(OwnPicture { file_name: "photo.png", image }), size }
}
