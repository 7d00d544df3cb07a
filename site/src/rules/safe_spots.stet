// Finds somewhere better for a coupon that cuts into essential text.
import ./cutting { Clash }
import ./flyer { Flyer, Item, cover }
import ./layout
import ./text_checks

pub data Spot { panel: Int, index: Int }

// A coupon is never moved onto the cover, unless that's where the owner put it.
spec fn is_allowed(source: Flyer, coupon: Int, spot: Spot) -> Bool {
  others = source.items.count(item => item.panel == spot.panel and item.id != coupon)
  source.item(coupon) is some(home)
    and 0 <= spot.panel < source.fold.panel_count()
    and (spot.panel != cover or home.panel == cover)
    and 0 <= spot.index <= others
}

spec fn distance(source: Flyer, coupon: Int, spot: Spot) -> Int {
  (spot.panel - (source.item(coupon)?.panel else 0)).abs()
}

// Whether the coupon is kept at the foot, and this is the last place on its panel.
spec fn keeps_it_last(source: Flyer, coupon: Int, spot: Spot) -> Bool {
  source.item(coupon) is some(home)
    and home.block.is_kept_at_foot
    and spot.index == source.items.count(item => item.panel == spot.panel and item.id != coupon)
}

// A kept coupon would rather be last on any panel than higher up. After that, the nearer panel
// wins, and then the lower number.
spec fn is_better(source: Flyer, coupon: Int, spot: Spot, other: Spot) -> Bool {
  if keeps_it_last(source, coupon, spot) != keeps_it_last(source, coupon, other) {
    return keeps_it_last(source, coupon, spot)
  }

  (far, other_far) = (distance(source, coupon, spot), distance(source, coupon, other))
  far < other_far or (far == other_far and spot.panel < other.panel)
}

// Whether the block whose id is `coupon` harms the one whose id is `victim`.
spec fn cuts(card: Flyer, coupon: Int, victim: Int) -> Bool {
  opaque
  layout.lay_out(card) returns _ and any front in layout.lay_out(card) {
    any back in layout.lay_out(card) {
      front.id == coupon and back.id == victim and cutting.harms(card.paper.width, front, back)
    }
  }
}

spec fn is_crowded(card: Flyer, panel: Int) -> Bool {
  opaque
  layout.lay_out(card) returns _ and text_checks.is_crowded(layout.lay_out(card), panel)
}

// The coupon neither harms nor is harmed, and no other coupon does any new harm. A panel is crowded
// only if it was already, and then it has gained no block.
spec fn is_safe(before: Flyer, after: Flyer, coupon: Int) -> Bool {
  opaque
  is_harmless = every cutter: Int {
    every victim: Int {
      if cuts(after, cutter, victim) {
        cutter != coupon and victim != coupon and cuts(before, cutter, victim)
      }
    }
  }

  is_harmless and every panel: Int {
    if is_crowded(after, panel) {
      is_crowded(before, panel) and after.items_on(panel).size <= before.items_on(panel).size
    }
  }
}

// What "Move the coupon" does. It returns where the coupon went, or none if there's nowhere safe.
pub fn move_to_safety(edit card: Flyer, coupon: Int) -> Spot? {
  claim result == nearest(old card, coupon)
  claim if result is some(spot) {
    identical(card, moved(old card, coupon, spot)) and is_safe(old card, card, coupon)
  } else {
    identical(card, old card)
  }

  // The coupon ends up on that panel, and every other block stays where it was.
  claim if result is some(spot) and (old card).item(coupon) is some(item) {
    card.items.has(Item { ..item, panel: spot.panel })
  }

  // If that's a kept coupon's last place, there's nothing below it to drag down to the foot.
  claim if result is some(spot) and keeps_it_last(old card, coupon, spot) {
    card.is_last_on_its_panel(coupon)
  }

  claim card.items.filter(item => item.id != coupon)
    == (old card.items).filter(item => item.id != coupon)

  spot = try nearest(card, coupon)
  card = moved(card, coupon, spot)
  spot
}

// The best place where the coupon does no harm. A move shifts the blocks around it too, so each
// place is tried by laying out the whole flyer.
fn nearest(source: Flyer, coupon: Int) -> Spot? {
  claim if result is some(spot) {
    is_allowed(source, coupon, spot) and is_safe(source, moved(source, coupon, spot), coupon)
  }

  // No safe place is overlooked, and none is better.
  claim every spot: Spot {
    spec beats_it = if result is some(found) { is_better(source, coupon, spot, found) }

    if is_allowed(source, coupon, spot) and beats_it {
      moved(source, coupon, spot) returns _
        and not is_safe(source, moved(source, coupon, spot), coupon)
    }
  }

  before = problems_of(source)
  for spot in spots_by_preference(source, coupon) {
    trial = moved(source, coupon, spot)
    after = problems_of(trial)
    proof improves_if_safe(before, after, source, trial, coupon)
    if after.improve_on(before, coupon) and not adds_to(after.crowded, source, trial) {
      return spot
    }
  }

  none
}

fn moved(source: Flyer, coupon: Int, spot: Spot) -> Flyer {
  var trial = copy source
  trial.move(coupon, spot.panel, spot.index)
  trial
}

fn adds_to(panels: [Int], source: Flyer, trial: Flyer) -> Bool {
  panels.any(panel => trial.items_on(panel).size > source.items_on(panel).size)
}

data Problems { clashes: List<Clash>, crowded: List<Int> }

spec fn Problems.has_clash(self, coupon: Int, victim: Int) -> Bool {
  any clash in @clashes { clash.coupon == coupon and clash.victim == victim }
}

spec fn Problems.are_of(self, card: Flyer) -> Bool {
  opaque
  has_its_clashes = every coupon: Int {
    every victim: Int { @has_clash(coupon, victim) == cuts(card, coupon, victim) }
  }

  has_its_clashes and every panel: Int { @crowded.has(panel) == is_crowded(card, panel) }
}

fn problems_of(source: Flyer) -> Problems {
  claim result.are_of(source)

  all = layout.lay_out(source)
  Problems {
    clashes: cutting.clashes(source.sheet(), all),
    crowded: text_checks.crowded_panels(all),
  }
}

proof fn improves_if_safe(
  before: Problems,
  after: Problems,
  source: Flyer,
  trial: Flyer,
  coupon: Int,
) {
  require before.are_of(source) and after.are_of(trial)
  claim (after.improve_on(before, coupon) and not adds_to(after.crowded, source, trial))
    == is_safe(source, trial, coupon)
}

// Whether the coupon is now in no clash, with no new problem anywhere else.
fn Problems.improve_on(self, before: Problems, coupon: Int) -> Bool {
  spec is_harmless = every clash in @clashes {
    clash.coupon != coupon
      and clash.victim != coupon
      and before.has_clash(clash.coupon, clash.victim)
  }

  claim result == (is_harmless and every panel in @crowded { before.crowded.has(panel) })

  for clash in @clashes {
    is_old =
      before.clashes.any(other => other.coupon == clash.coupon and other.victim == clash.victim)
    if clash.coupon == coupon or clash.victim == coupon or not is_old { return false }
  }

  @crowded.all(panel => before.crowded.has(panel))
}

// Within a panel the first and last places come first, since scissors reach those most easily.
fn spots_by_preference(source: Flyer, coupon: Int) -> List<Spot> {
  claim every spot in result { is_allowed(source, coupon, spot) }
  claim every spot: Spot {
    if is_allowed(source, coupon, spot) { result.has(spot) }
  }

  claim every later in 0..result.size {
    every earlier in 0..later {
      not is_better(source, coupon, result[later], result[earlier])
    }
  }

  home = source.item(coupon) else return []

  var spots = List<Spot>()
  for panel in min(home.panel, cover + 1)..source.fold.panel_count() {
    invariant every spot: Spot {
      if is_allowed(source, coupon, spot) and spot.panel < panel { spots.has(spot) }
    }

    others = source.items.count(item => item.panel == panel and item.id != coupon)
    places = List.filled_by(others + 1, index => Spot { panel, index })
    prove every spot: Spot {
      if is_allowed(source, coupon, spot) and spot.panel == panel { places[spot.index] == spot }
    }

    spots.append(places.sorted_by(spot => min(spot.index, others - spot.index)))
  }

  spots.sorted_by(spot => {
    is_last =
      spot.index == source.items.count(item => item.panel == spot.panel and item.id != coupon)
    (not (home.block.is_kept_at_foot and is_last), (spot.panel - home.panel).abs(), spot.panel)
  })
}
