import ./cutting
import ./layout

test "each sample fills every panel, and has nothing to warn of" {
  sample = [bakery(), florist(), bike_shop()][each(0..3)]
  all = layout.lay_out(sample)
  for panel in 0..sample.fold.panel_count() { expect not sample.items_on(panel).is_empty() }
  expect cutting.clashes(sample.sheet(), all) == [] and layout.crowded_panels(all) == []
}
