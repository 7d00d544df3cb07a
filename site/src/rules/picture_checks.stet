// Which of the owner's own pictures won't print as she expects.
import ./images { Image }
import ./layout { Placed }

const sharp_enough = 150

const inch = 254

pub type Flaw = missing | blurry(pixels_per_inch: Int)

pub data FlawedPicture { key id: Int, panel: Int, name: Text, flaw: Flaw }

// Whether a picture prints at fewer pixels to the inch than `figure`, both across and down.
spec fn prints_below(placed: Placed, figure: Int) -> Bool {
  placed.block.image() is some(image)
    and placed.picture_area() is some(area)
    and image.width * 254 < figure * area.width
    and image.height * 254 < figure * area.height
}

fn flaw_of(placed: Placed, missing: Set<Image>) -> Flaw? {
  spec is_missing = placed.block.image() is some(image) and missing.has(image)
  claim (result is some(:missing)) == is_missing
  claim (result is some(:blurry(_))) == (prints_below(placed, 150) and not is_missing)

  // The figure is rounded down.
  claim if result is some(:blurry(figure)) {
    prints_below(placed, figure + 1) and not prints_below(placed, figure)
  }

  image = try placed.block.image()
  if missing.has(image) { return :missing }
  area = try placed.picture_area()
  if area.width == 0 or area.height == 0 { return none }

  // One side of the area was rounded up, and the picture fills just the other.
  figure = max(image.width * inch / area.width, image.height * inch / area.height)
  if figure < sharp_enough { :blurry(figure) } else { none }
}

pub fn flawed_pictures(all: [Placed], missing: Set<Image>) -> List<FlawedPicture> {
  claim result.map(found => (found.id, found.panel, some(found.flaw)))
    == all
      .filter(placed => flaw_of(placed, missing) is not none)
      .map(placed => (placed.id, placed.panel, flaw_of(placed, missing)))

  all.filter_map(placed => {
    flaw = try flaw_of(placed, missing)
    FlawedPicture { id: placed.id, panel: placed.panel, name: placed.block.name(), flaw }
  })
}
