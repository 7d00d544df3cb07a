// What a customer loses from the other side of the paper by cutting out a coupon.
import ./area { Area }
import ./layout { Placed }
import ./pen { Line }
import ./sheet { Sheet }

// Scissors wander, and a printer's two sides never line up exactly, so a cut takes 2 mm extra.
pub const slack = 20

// Cutting out the block `coupon` takes some or all of these lines from the block `victim`. If there
// are none, it takes some of her own picture.
pub data Clash { coupon: Int, victim: Int, lines: List<Line> }

// The hole that a coupon leaves, as it's seen from the other side.
pub fn hole_behind(flat: Sheet, coupon: Placed) -> Area { flat.behind(coupon.frame.grown(slack)) }

// Whether one of `victim`'s lines is within the slack of the paper behind `coupon`. Something
// that's x from the left edge on one side is x from the right edge on the other, so two points are
// back to back if their x's add up to the sheet's width.
spec fn reaches(width: Int, coupon: Placed, victim: Placed, line: Line) -> Bool {
  cut = coupon.frame
  x = victim.frame.x + line.area.x
  y = victim.frame.y + line.area.y
  x + cut.x - slack < width < x + line.area.width + cut.x + cut.width + slack
    and cut.y - slack < y + line.area.height
    and y < cut.y + cut.height + slack
}

// The same for her own picture. A drawing has no area to reach.
spec fn reaches_picture(width: Int, coupon: Placed, victim: Placed) -> Bool {
  opaque
  cut = coupon.frame
  victim.picture_area() returns _
    and victim.picture_area() is some(area)
    and area.x + cut.x - slack < width < area.x + area.width + cut.x + cut.width + slack
    and cut.y - slack < area.y + area.height
    and area.y < cut.y + cut.height + slack
}

// Whether cutting out `coupon` harms `victim`.
pub spec fn harms(width: Int, coupon: Placed, victim: Placed) -> Bool {
  coupon.block.kind == :coupon
    and victim.block.is_essential
    and victim.side != coupon.side
    and (reaches_picture(width, coupon, victim)
      or any line in victim.art.lines { reaches(width, coupon, victim, line) })
}

// Whether a clash names these two blocks, and lists just the lines that the cut reaches, in order.
spec fn tells_of(clash: Clash, width: Int, coupon: Placed, victim: Placed) -> Bool {
  clash.coupon == coupon.id
    and clash.victim == victim.id
    and clash.lines == victim.art.lines.filter(line => reaches(width, coupon, victim, line))
}

spec fn have_distinct_ids(all: [Placed]) -> Bool {
  every later in 0..all.size {
    every earlier in 0..later { all[earlier].id != all[later].id }
  }
}

spec fn have_distinct_pairs(found: [Clash]) -> Bool {
  every later in 0..found.size {
    every earlier in 0..later {
      found[earlier].coupon != found[later].coupon or found[earlier].victim != found[later].victim
    }
  }
}

pub fn clashes(flat: Sheet, all: [Placed]) -> List<Clash> {
  // There's a warning for each harm, and no other.
  claim every coupon in all {
    every victim in all {
      if harms(flat.paper.width, coupon, victim) {
        any clash in result { tells_of(clash, flat.paper.width, coupon, victim) }
      }
    }
  }

  claim every clash in result {
    any coupon in all {
      any victim in all {
        harms(flat.paper.width, coupon, victim)
          and tells_of(clash, flat.paper.width, coupon, victim)
      }
    }
  }

  // No warning is given twice.
  claim if have_distinct_ids(all) { have_distinct_pairs(result) }

  var found = List<Clash>()
  for at, coupon in all {
    // Each clash so far is about an earlier coupon, so this one's can't repeat it.
    invariant if have_distinct_ids(all) {
      have_distinct_pairs(found) and every clash in found {
        every later in at..all.size { clash.coupon != all[later].id }
      }
    }

    for next, victim in all {
      invariant if have_distinct_ids(all) {
        have_distinct_pairs(found) and every clash in found {
          (every later in at + 1..all.size { clash.coupon != all[later].id })
            and (clash.coupon != coupon.id
              or every later in next..all.size { clash.victim != all[later].id })
        }
      }

      if clash_of(flat, coupon, victim) is some(clash) { found.push(clash) }
    }
  }

  found
}

fn clash_of(flat: Sheet, coupon: Placed, victim: Placed) -> Clash? {
  claim (result is not none) == harms(flat.paper.width, coupon, victim)
  claim if result is some(clash) { tells_of(clash, flat.paper.width, coupon, victim) }

  if coupon.block.kind != :coupon or not victim.block.is_essential { return none }
  if victim.side == coupon.side { return none }
  hole = hole_behind(flat, coupon)
  lines = victim.art.lines.filter(line => hole.overlaps(victim.area_of(line)))
  cuts_picture = victim.picture_area() is some(area) and hole.overlaps(area)
  if lines.is_empty() and not cuts_picture { return none }
  Clash { coupon: coupon.id, victim: victim.id, lines }
}

spec fn has_dot(area: Area, x: Int, y: Int) -> Bool {
  area.x <= x < area.x + area.width and area.y <= y < area.y + area.height
}

// If a pin goes through a coupon or within 2 mm of it, and comes out in a line of
// essential text, then a warning about that coupon lists that very line.
pub proof fn a_pricked_line_is_listed(
  flat: Sheet,
  all: [Placed],
  coupon: Placed,
  other: Placed,
  line: Line,
  x: Int,
  y: Int,
) {
  require all.has(coupon) and coupon.block.kind == :coupon
  require all.has(other) and other.block.is_essential and other.side != coupon.side
  require -20 <= x - coupon.frame.x < coupon.frame.width + 20
  require -20 <= y - coupon.frame.y < coupon.frame.height + 20
  require other.art.lines.has(line)
  require has_dot(line.area, flat.paper.width - 1 - x - other.frame.x, y - other.frame.y)
  claim if clashes(flat, all) returns found {
    any clash in found {
      clash.coupon == coupon.id and clash.victim == other.id and clash.lines.has(line)
    }
  }
}

// If such a pin comes out in an essential picture, then a warning names both blocks.
pub proof fn a_pricked_picture_is_named(
  flat: Sheet,
  all: [Placed],
  coupon: Placed,
  other: Placed,
  x: Int,
  y: Int,
) {
  require all.has(coupon) and coupon.block.kind == :coupon
  require all.has(other) and other.block.is_essential and other.side != coupon.side
  require -20 <= x - coupon.frame.x < coupon.frame.width + 20
  require -20 <= y - coupon.frame.y < coupon.frame.height + 20
  require other.picture_area() is some(area) and has_dot(area, flat.paper.width - 1 - x, y)
  claim if clashes(flat, all) returns found {
    any clash in found { clash.coupon == coupon.id and clash.victim == other.id }
  }
}
