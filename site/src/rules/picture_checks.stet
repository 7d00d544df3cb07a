// Which of the owner's own pictures won't print as she expects.
import ./images { Image }
import ./layout { Placed }

const sharp_enough = 150

const inch = 254

pub type Flaw = missing | blurry(pixels_per_inch: Int)

pub data FlawedPicture { key id: Int, panel: Int, name: Text, flaw: Flaw }

// Whether a picture prints at fewer pixels to the inch than `figure`, both across and down.
spec fn prints_below(placed: Placed, figure: Int) -> Bool {
  placed.block.image() is some(image)
    and placed.picture_area() is some(area)
    and image.width * 254 < figure * area.width
    and image.height * 254 < figure * area.height
}

fn per_inch(pixels: Int, length: Int) -> Int {
  require pixels > 0 and length > 0
  claim every figure: Int { (result < figure) == (pixels * 254 < figure * length) }
  claim (result < 150) == (pixels * 254 < 150 * length)

  pixels * inch / length
}

fn flaw_of(placed: Placed, missing: Set<Image>) -> Flaw? {
  spec is_missing = placed.block.image() is some(image) and missing.has(image)
  claim (result is some(:missing)) == is_missing
  claim (result is some(:blurry(_))) == (prints_below(placed, 150) and not is_missing)

  // The figure is rounded down.
  claim if result is some(:blurry(figure)) {
    prints_below(placed, figure + 1) and not prints_below(placed, figure)
  }

  image = try placed.block.image()
  if missing.has(image) { return :missing }
  area = try placed.picture_area()
  if area.width == 0 or area.height == 0 { return none }

  // One side of the area was rounded up, and the picture fills just the other.
  figure = max(per_inch(image.width, area.width), per_inch(image.height, area.height))
  if figure < sharp_enough { :blurry(figure) } else { none }
}

pub fn flawed_pictures(all: [Placed], missing: Set<Image>) -> List<FlawedPicture> {
  // There's a warning for each flaw, and no other.
  claim every placed in all {
    if flaw_of(placed, missing) is some(flaw) {
      any found in result {
        found.id == placed.id and found.panel == placed.panel and found.flaw == flaw
      }
    }
  }

  claim every found in result {
    any placed in all {
      found.id == placed.id and flaw_of(placed, missing) == found.flaw
    }
  }

  all.filter_map(placed => {
    flaw = try flaw_of(placed, missing)
    FlawedPicture { id: placed.id, panel: placed.panel, name: placed.block.name(), flaw }
  })
}
