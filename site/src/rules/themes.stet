// The looks that a flyer can have.
import json { Json }
import ./fonts { Font }

pub data Colors { ground: Literal, ink: Literal, accent: Literal }

// `deep` is for text and the cover, `accent` for headings, and `bright` is the accent on the cover.
pub table Theme | label: Str  | headings: Font | deep: Literal | accent: Literal | bright: Literal {
  crust         | "Crust"     | :serif_bold    | "#4a2318"     | "#b4451f"       | "#f6c36b"
  fern          | "Fern"      | :serif_bold    | "#173f30"     | "#b5366a"       | "#f7b6cd"
  harbor        | "Harbor"    | :sans_bold     | "#13294b"     | "#0b6fae"       | "#ffd23f"
  plum          | "Plum"      | :sans_bold     | "#3d1a4a"     | "#8e2fa8"       | "#8fe3cf"
  plain         | "Ink saver" | :sans_bold     | "#1a1a1a"     | "#1a1a1a"       | "#1a1a1a"
}

Theme is Json

const white = "#ffffff"

// Only the cover is flooded with ink, since most flyers come out of an office printer.
pub fn Theme.colors(self, is_cover: Bool) -> Colors {
  if is_cover and self != :plain {
    Colors { ground: @deep, ink: white, accent: @bright }
  } else {
    Colors { ground: white, ink: @deep, accent: @accent }
  }
}
