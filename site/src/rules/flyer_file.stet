// What "Save to a file" writes: the flyer's own fields, and beside them the bytes of her pictures.
import codec
import format
import json { Json }
import ./flyer { Flyer }
import ./images { Image }

// `pictures` has each one's bytes under its digest.
data FlyerFile { flyer: format.Flat<Flyer>, pictures: Map<Text, List<u8>> = Map() }

FlyerFile is Json { is_saved = true }

pub data Contents { flyer: Flyer, pictures: List<(Image, List<u8>)> }

pub fn write(contents: Contents) -> Text {
  pictures = Map.of(contents.pictures, ((image, bytes)) => (image.digest, bytes))
  json.encode(FlyerFile { flyer: format.Flat(contents.flyer), pictures })
}

// Gives none if it isn't a flyer. Each picture is read by itself, so that damage to one loses only
// it.
pub fn read(text: Str) -> Contents? {
  card = try json.try_decode<Flyer>(text)
  whole = json.parse(text) catch _ { return Contents { flyer: card, pictures: [] } }
  var pictures = List<(Image, List<u8>)>()
  for image in card.images() {
    written = whole.at("pictures").at(image.digest).as_text() else continue
    pictures.push((image, codec.from_base64(written) else continue))
  }

  Contents { flyer: card, pictures }
}
