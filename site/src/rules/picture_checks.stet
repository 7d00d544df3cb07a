// Which of the owner's own pictures won't print as she expects.
import ./layout { Placed }

pub const sharp_enough = 150

const inch = 254

pub type Flaw = blurry(pixels_per_inch: Int)

pub data FlawedPicture { key id: Int, panel: Int, name: Text, flaw: Flaw }

// Whether a picture prints at fewer pixels to the inch than `figure`, both across and down.
spec fn prints_below(placed: Placed, figure: Int) -> Bool {
  placed.block.image() is some(image)
    and placed.picture_area() is some(area)
    and image.width * 254 < figure * area.width
    and image.height * 254 < figure * area.height
}

fn flaw_of(placed: Placed) -> Flaw? {
  claim (result is some(:blurry(_))) == prints_below(placed, 150)

  // The figure is rounded down.
  claim if result is some(:blurry(figure)) {
    prints_below(placed, figure + 1) and not prints_below(placed, figure)
  }

  image = try placed.block.image()
  area = try placed.picture_area()
  if area.width == 0 or area.height == 0 { return none }

  // One side of the area was rounded up, and the picture fills just the other.
  figure = max(image.width * inch / area.width, image.height * inch / area.height)
  if figure < sharp_enough { :blurry(figure) } else { none }
}

pub fn flawed_pictures(all: [Placed]) -> List<FlawedPicture> {
  claim result.map(found => (found.id, found.panel, some(found.flaw)))
    == all
      .filter(placed => flaw_of(placed) is not none)
      .map(placed => (placed.id, placed.panel, flaw_of(placed)))

  all.filter_map(placed => {
    flaw = try flaw_of(placed)
    FlawedPicture { id: placed.id, panel: placed.panel, name: placed.block.name(), flaw }
  })
}
