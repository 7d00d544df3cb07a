// The owner's own pictures, as a flyer knows them. Their bytes are kept apart from it.
import json { Json }

// A larger picture is kept as a smaller copy, which still has 300 pixels to the inch on any panel.
pub const longest_side = 2400

pub type Pixels = Int where 1 <= it <= longest_side

// `digest` is the SHA-256 of the bytes, so that no other picture, nor a damaged copy of this one,
// can pass for it. The width and height are those that it has when it's upright.
pub data Image { digest: Text, width: Pixels, height: Pixels }

// `thirds` is its share of the width between the panel's margins.
pub table PictureSize | label: Str | thirds: Int {
  small               | "Small"    | 1
  medium              | "Medium"   | 2
  large               | "Large"    | 3
}

Image is Json
PictureSize is Json

pub fn PictureSize.width_in(self, room: Int) -> Int { (room * @thirds + 1) / 3 }

pub fn Image.height_at(self, width: Int) -> Int { (width * @height).ceil_div(@width) }

// Whether one side is exact, and the other is the picture's own, rounded up to a whole unit.
pub spec fn Image.has_shape(self, width: Int, height: Int) -> Bool {
  (height - 1) * @width < width * @height <= height * @width
    or (width - 1) * @height < height * @width <= width * @height
}

// The largest width and height that it can have within these.
pub fn Image.fitted(self, width: Int, height: Int) -> (Int, Int) {
  require width >= 0 and height >= 0
  claim 0 <= result.0 <= width and 0 <= result.1 <= height
  claim result.0 == width or result.1 == height
  claim @has_shape(result.0, result.1)

  if @height_at(width) <= height { return (width, @height_at(width)) }
  ((height * @width).ceil_div(@height), height)
}
