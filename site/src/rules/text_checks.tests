import ./helpers { lettered }
import ./layout { lay_out }

test "a full panel shrinks its own type, and is reported once that's hard to read" {
  snug = lay_out(lettered(:roll, ["a", "b".repeat(15)]))
  expect snug[0].zoom == 100 and 75 < snug[1].zoom < 85
  expect crowded_panels(snug) == []
  expect crowded_panels(lay_out(lettered(:roll, ["a", "b".repeat(25)]))) == [1]
}
