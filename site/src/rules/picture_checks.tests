import ./blocks { Block }
import ./flyer { Flyer }
import ./folds { Fold }
import ./helpers { photo }

fn flaws(fold: Fold, contents: [Block]) -> List<Flaw> {
  var card = Flyer(fold)
  for block in contents { card.append(block, 1) }
  flawed_pictures(layout.lay_out(card), Set()).map(found => found.flaw)
}

test "blur goes by the size that a picture prints at" {
  expect flaws(:roll, [photo(600, 400)]) == []
  expect flaws(:half, [photo(600, 400)]) == [:blurry(115)]
  expect flaws(:half, [photo(600, 400, size: :medium)]) == []

  // Below 20 lines it has shrunk to 67 mm.
  expect flaws(:roll, [photo(400, 400)]) == [:blurry(122)]
  expect flaws(:roll, [photo(400, 400), Block(:note, body: "a\n".repeat(20))]) == []
}

test "150 pixels to the inch is enough, and 149.9 is called 149" {
  // Across 82.7 mm, these are 150.2 and 149.9.
  expect flaws(:roll, [photo(489, 100), photo(488, 100)]) == [:blurry(149)]
}

test "a sliver is judged by its long side, and a single pixel is 0 to the inch" {
  expect flaws(:roll, [photo(2400, 1), photo(1, 2400), photo(1, 1, size: :small)]) == [:blurry(0)]
}

test "a picture that has shrunk to nothing isn't blurry" {
  wall = Block(:hours, body: "a\n".repeat(750))
  expect flaws(:half, [photo(1, 1), wall, wall, wall]) == []
}

test "each block whose picture is missing is listed, and not as blurry" {
  var card = Flyer(:half)
  for panel, block in [photo(6, 4), photo(2400, 1600), photo(6, 4)] { card.append(block, panel) }
  missing = Set.of([photo(6, 4)].filter_map(block => block.image()))
  expect flawed_pictures(layout.lay_out(card), missing).map(found => (found.panel, found.flaw))
    == [(0, :missing), (2, :missing)]
}
