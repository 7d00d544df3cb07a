// A rectangle on one side of the sheet, measured from that side's top left corner.
pub data Area { x: Int, y: Int, width: Int, height: Int }

pub fn Area.right(self) -> Int { @x + @width }
pub fn Area.bottom(self) -> Int { @y + @height }

// A negative margin shrinks it.
pub fn Area.grown(self, margin: Int) -> Area {
  Area { x: @x - margin, y: @y - margin, width: @width + 2 * margin, height: @height + 2 * margin }
}

pub fn Area.contains(self, other: Area) -> Bool {
  @x <= other.x and other.right() <= @right() and @y <= other.y and other.bottom() <= @bottom()
}

// Areas that only touch don't overlap.
pub fn Area.overlaps(self, other: Area) -> Bool {
  @x < other.right() and other.x < @right() and @y < other.bottom() and other.y < @bottom()
}

test "areas overlap only if they share some paper" {
  square = Area { x: 0, y: 0, width: 10, height: 10 }
  expect square.overlaps(Area { ..square, x: 9, y: 9 })
  expect not square.overlaps(Area { ..square, x: 10 })
  expect not square.overlaps(Area { ..square, y: -10 })
  expect square.grown(1).contains(square) and not square.contains(square.grown(1))
}
