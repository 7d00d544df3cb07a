// What a customer loses from the other side of the paper by cutting out a coupon.
import ./area { Area }
import ./layout { Placed }
import ./pen { Line }
import ./sheet { Sheet }

// Scissors wander, and a printer's two sides never line up exactly, so a cut takes 2 mm extra.
pub const slack = 20

// Cutting out the block `coupon` takes some or all of these lines from the block `victim`.
pub data Clash { coupon: Int, victim: Int, lines: List<Line> }

// The hole that a coupon leaves, as it's seen from the other side.
pub fn hole_behind(flat: Sheet, coupon: Placed) -> Area { flat.behind(coupon.frame.grown(slack)) }

// Whether cutting out `coupon` harms `victim`. Something that's x from the left edge on one side is
// x from the right edge on the other, so two points are back to back if their x's add up to the
// sheet's width.
spec fn harms(width: Int, coupon: Placed, victim: Placed) -> Bool {
  cut = coupon.frame
  coupon.block.kind == :coupon
    and victim.block.is_essential
    and victim.side != coupon.side
    and any line in victim.art.lines {
      x = victim.frame.x + line.area.x
      y = victim.frame.y + line.area.y
      x + cut.x - slack < width < x + line.area.width + cut.x + cut.width + slack
        and cut.y - slack < y + line.area.height
        and y < cut.y + cut.height + slack
    }
}

pub fn clashes(flat: Sheet, all: [Placed]) -> List<Clash> {
  // There's a warning for each harm, and no other.
  claim every coupon in all {
    every victim in all {
      if harms(flat.paper.width, coupon, victim) {
        any clash in result { clash.coupon == coupon.id and clash.victim == victim.id }
      }
    }
  }

  claim every clash in result {
    any coupon in all {
      any victim in all {
        clash.coupon == coupon.id
          and clash.victim == victim.id
          and harms(flat.paper.width, coupon, victim)
      }
    }
  }

  var found = List<Clash>()
  for coupon in all {
    for victim in all {
      lines = lost_lines(flat, coupon, victim)
      if not lines.is_empty() {
        found.push(Clash { coupon: coupon.id, victim: victim.id, lines })
      }
    }
  }

  found
}

fn lost_lines(flat: Sheet, coupon: Placed, victim: Placed) -> List<Line> {
  claim result.is_empty() == not harms(flat.paper.width, coupon, victim)

  if coupon.block.kind != :coupon or not victim.block.is_essential { return [] }
  if victim.side == coupon.side { return [] }
  hole = hole_behind(flat, coupon)
  victim.art.lines.filter(line => hole.overlaps(victim.area_of(line)))
}

spec fn has_dot(area: Area, x: Int, y: Int) -> Bool {
  area.x <= x < area.x + area.width and area.y <= y < area.y + area.height
}

// If there's no warning, a pin pushed through any dot of a coupon comes out clear of essential
// text.
pub proof fn a_pin_misses(
  flat: Sheet,
  all: [Placed],
  coupon: Placed,
  other: Placed,
  x: Int,
  y: Int,
) {
  require clashes(flat, all).is_empty()
  require all.has(coupon) and coupon.block.kind == :coupon and has_dot(coupon.frame, x, y)
  require all.has(other) and other.block.is_essential and other.side != coupon.side
  claim every line in other.art.lines {
    not has_dot(line.area, flat.paper.width - 1 - x - other.frame.x, y - other.frame.y)
  }
}
