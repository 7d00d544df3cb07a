import ./cutting
import ./layout
import ./text_checks

test "each sample fills every panel, and has nothing to warn of" {
  sample = [bakery(), florist(), bike_shop()][each(0..3)]
  all = layout.lay_out(sample)
  for panel in 0..sample.fold.panel_count() { expect not sample.items_on(panel).is_empty() }
  expect cutting.clashes(sample.sheet(), all) == [] and text_checks.crowded_panels(all) == []
}
