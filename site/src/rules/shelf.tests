import ./blocks { Block, picture }
import ./helpers { lettered }
import ./rearranging

fn numbered(number: Int) -> Flyer {
  var card = Flyer(:half)
  card.append(Block(:headline, "{number}"), 0)
  card
}

test "the shelf has the last 20 flyers, each once, with the newest first" {
  var kept = List<Flyer>()
  for number in 1..=21 { put(edit kept, numbered(number)) }
  expect kept == List.filled_by(20, at => numbered(21 - at))
  put(edit kept, numbered(20))
  expect kept[..3] == [numbered(20), numbered(21), numbered(19)] and kept.last() == numbered(2)
}

test "a sample isn't kept just for being tried in another fold, but it is once a block changes" {
  var card = samples.florist()
  rearranging.change_fold(edit card, :half)
  expect not is_worth_keeping(card) and not is_worth_keeping(Flyer(:gate))
  card.rewrite(1, picture(:paw))
  expect is_worth_keeping(card)
}

test "a flyer is known by its first heading" {
  var card = lettered(:gate, [" ", "ab"])
  expect describe(card) == "a (gate fold, 3 blocks)"
  for id in [2, 3] { card.remove(id) }
  expect describe(card) == "Untitled (gate fold, 1 block)"
  card.rewrite(1, Block(:note, "The Corner Delicatessen and Sandwich Bar"))
  expect describe(card) == "The Corner Delicatessen… (gate fold, 1 block)"
}
