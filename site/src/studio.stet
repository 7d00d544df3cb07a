// The flyer that's being made.
import ./rules/cutting
import ./rules/layout
import ./rules/samples

pub var flyer = samples.bakery()
pub live sheet = @flyer.sheet()
pub live placed = layout.lay_out(@flyer)
pub live clashes = cutting.clashes(@sheet, @placed)
