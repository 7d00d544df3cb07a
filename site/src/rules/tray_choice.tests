import ./blocks { Block }
import ./helpers { lettered, photo }
import ./layout { lay_out }
import ./text_checks

test "the emptiest panel is a bare cover, or else the first that has the least" {
  expect emptiest_panel(:half, lay_out(lettered(:half, ["", "a", "", ""]))) == 0
  expect emptiest_panel(:half, lay_out(lettered(:half, ["a", "bcd", "ef", "gh"]))) == 2
}

test "a panel doesn't count as emptier for having shrunk its type" {
  var card = lettered(:half, ["a", "b".repeat(25), "", ""])
  for panel in [2, 3] { card.append(Block(:note, body: "line\n".repeat(22)), panel) }
  expect text_checks.crowded_panels(lay_out(card)) == [1]
  expect emptiest_panel(:half, lay_out(card)) == 2
}

test "a panel isn't taken for empty when her picture fills it" {
  var card = lettered(:half, ["a", "", "bcde", "fghij"])
  card.append(photo(100, 200), 1)
  expect emptiest_panel(:half, lay_out(card)) == 2
}
