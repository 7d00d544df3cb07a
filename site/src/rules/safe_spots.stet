// Finds somewhere better for a coupon that cuts into essential text.
import ./cutting { Clash }
import ./flyer { Flyer, cover }
import ./layout

pub data Spot { panel: Int, index: Int }

// A place where the coupon does no harm, on the nearest panel that has one. A move shifts the
// blocks around it too, so each place is tried by laying out the whole flyer.
pub fn nearest(source: Flyer, coupon: Int) -> Spot? {
  before = problems_of(source)
  for spot in spots_by_preference(source, coupon) {
    var trial = copy source
    trial.move(coupon, spot.panel, spot.index)
    if problems_of(trial).improve_on(before, coupon) { return spot }
  }

  none
}

data Problems { clashes: List<Clash>, crowded: List<Int> }

fn problems_of(source: Flyer) -> Problems {
  all = layout.lay_out(source)
  Problems { clashes: cutting.clashes(source.sheet(), all), crowded: layout.crowded_panels(all) }
}

// Whether the coupon is now harmless, with no new problem anywhere else.
fn Problems.improve_on(self, before: Problems, coupon: Int) -> Bool {
  for clash in @clashes {
    is_old =
      before.clashes.any(other => other.coupon == clash.coupon and other.victim == clash.victim)
    if clash.coupon == coupon or not is_old { return false }
  }

  @crowded.all(panel => before.crowded.has(panel))
}

// Within a panel the top and the foot come first, since scissors reach those most easily. A coupon
// is never moved onto the cover, unless that's where the owner put it.
fn spots_by_preference(source: Flyer, coupon: Int) -> List<Spot> {
  home = (source.item(coupon) else return []).panel

  var spots = List<Spot>()
  for panel in min(home, cover + 1)..source.fold.panel_count() {
    others = source.items.count(item => item.panel == panel and item.id != coupon)
    places = List.filled_by(others + 1, index => Spot { panel, index })
    spots.append(places.sorted_by(spot => min(spot.index, others - spot.index)))
  }

  spots.sorted_by(spot => (spot.panel - home).abs())
}
