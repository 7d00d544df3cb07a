import ./blocks { Block }
import ./flyer { Flyer }
import ./folds { Fold }
import ./helpers { photo }

const coupon = Block(:coupon, "Free tea")
const hours = Block(:hours, "Open daily")

fn lost(card: Flyer) -> List<Text> {
  clashes(card.sheet(), layout.lay_out(card)).flat_map(clash => clash.lines.map(line => line.text))
}

fn with_two(fold: Fold, first: (Block, Int), second: (Block, Int)) -> Flyer {
  var card = Flyer(fold)
  card.append(first.0, first.1)
  card.append(second.0, second.1)
  card
}

// These were worked out by hand.
fn panels_behind(fold: Fold) -> List<Int> {
  match fold {
    :half => [1, 0, 3, 2]
    :roll => [1, 0, 4, 5, 2, 3]
    :zigzag => [1, 0, 5, 4, 3, 2]
    :gate => [4, 3, 6, 1, 0, 7, 2, 5]
  }
}

test "a coupon harms the panel behind it, and no other" {
  for fold in Fold.all {
    for front, behind in panels_behind(fold) {
      for other in 0..fold.panel_count() {
        words = lost(with_two(fold, (coupon, front), (hours, other))).join("")
        expect words == if other == behind { "Open daily" } else { "" }
      }
    }
  }
}

test "text that isn't essential may be cut" {
  expect lost(with_two(:half, (coupon, 2), (Block { ..hours, is_essential: false }, 3))) == []
}

test "an offer is essential unless the owner says otherwise" {
  expect lost(with_two(:half, (coupon, 2), (Block(:offer, "Rye", detail: "$6"), 3)))
    == ["Rye", "$6"]
}

test "coupons that are back to back harm each other" {
  other = Block(:coupon, "Free cake")
  expect lost(with_two(:half, (coupon, 2), (other, 3))) == ["Free cake", "Free tea"]
}

test "only the lines that the cut reaches are lost" {
  // The cut is 293 high with its slack and a line is 60, so it reaches two each way from e.
  list = Block(:contact, body: "a\nb\nc\nd\ne\nf\ng\nh\ni")
  expect lost(with_two(:half, (coupon, 2), (list, 3))).join("") == "cdefg"
}

test "a line is lost if it's less than 2 mm from any edge of the cut" {
  card = with_two(:half, (coupon, 2), (hours, 3))
  [front, back] = layout.lay_out(card) else panic("the flyer has two blocks")
  line = back.area_of(back.art.lines[0])

  // A coupon 10 mm square is put above, below and on each side of the paper behind that line.
  (left, right) = (2970 - line.right(), 2970 - line.x)
  apart = each(19, 20)
  (x, y) = each(
    (left, line.y - apart - 100),
    (left, line.bottom() + apart),
    (left - apart - 100, line.y),
    (right + apart, line.y),
  )

  small = Placed { ..front, frame: Area { x, y, width: 100, height: 100 } }
  expect clashes(card.sheet(), [small, back]).size == if apart == 19 { 1 } else { 0 }
}

fn clash_count(card: Flyer) -> Int { clashes(card.sheet(), layout.lay_out(card)).size }

test "a coupon harms her essential picture behind it, but never a drawing" {
  map = photo(1200, 800)
  drawing = Block { ..blocks.picture(:cake), is_essential: true }
  expect [map, Block { ..map, is_essential: false }, drawing].map(block => {
    clash_count(with_two(:roll, (coupon, 2), (block, 4)))
  }) == [1, 0, 0]
}

test "it's the picture's own rectangle that counts, and not its block's whole width" {
  card = with_two(:half, (coupon, 2), (photo(300, 200, size: :small), 3))
  [front, back] = layout.lay_out(card) else panic("the flyer has two blocks")

  // The picture is 438 by 292, at 523 and 904. Seen from the coupon's side it runs from 2009.
  apart = each(19, 20)
  (x, y) = each(
    (2009, 904 - apart - 100),
    (2009, 904 + 292 + apart),
    (2009 - apart - 100, 904),
    (2009 + 438 + apart, 904),
  )

  small = Placed { ..front, frame: Area { x, y, width: 100, height: 100 } }
  expect clashes(card.sheet(), [small, back]).size == if apart == 19 { 1 } else { 0 }
}
