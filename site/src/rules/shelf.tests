import random
import ./blocks { Block, picture }
import ./helpers { lettered, named }
import ./rearranging

test "the shelf has the last 20 flyers, each once, with the newest first" {
  var kept = List<Flyer>()
  for number in 1..=21 { put(edit kept, named("{number}")) }
  expect kept == List.filled_by(20, at => named("{21 - at}"))
  put(edit kept, named("20"))
  expect kept[..3] == [named("20"), named("21"), named("19")] and kept.last() == named("2")
}

fn version(flyer: Int, words: Int) -> Flyer { named("{words}").known_as("{flyer}") }

// What the list should have, from every (flyer, words) that was ever put there, newest first.
fn plain_list(log: [(Int, Int)]) -> List<(Int, Int)> {
  var entries = List<(Int, Int)>(), flyers = List<Int>()
  for entry in log {
    if not entries.has(entry) { entries.push(entry) }
    if not flyers.has(entry.0) { flyers.push(entry.0) }
  }

  newest = flyers[..min(20, flyers.size)].filter_map(flyer => log.first_where(it => it.0 == flyer))
  entries.filter(entry => entries[..min(20, entries.size)].has(entry) or newest.has(entry))
}

test "it has just the 20 newest entries, and the newest of each of the last 20 flyers" {
  (flyer_count, favorite_percent) = (each(3, 20, 21, 40), each(0, 60, 90))
  var rng = random.new(each(0..3)), kept = List<Flyer>(), log = List<(Int, Int)>()
  for _ in 0..150 {
    flyer = rng.below(if rng.below(100) < favorite_percent { 2 } else { flyer_count })
    words = rng.below(30)
    put(edit kept, version(flyer, words))
    log.insert(0, (flyer, words))
    expect kept == plain_list(log).map(entry => version(entry.0, entry.1))
  }
}

test "a flyer that's just like an entry isn't listed again, unless that would hide a newer one" {
  kept = [version(1, 12), version(2, 20), version(1, 11)]
  expect twin_of(kept, version(1, 11).numbered_from(50)) == version(1, 11)
  expect twin_of(kept, version(3, 12)) == version(1, 12)
  expect twin_of(kept, version(3, 11)) is none and twin_of(kept, version(2, 12)) is none
}

test "a sample isn't kept just for being tried in another fold, but it is once a block changes" {
  var card = samples.florist()
  rearranging.change_fold(edit card, :half)
  expect not is_worth_keeping(card) and not is_worth_keeping(Flyer(:gate))
  card.rewrite(1, picture(:paw))
  expect is_worth_keeping(card)
}

test "a flyer is known by its first heading" {
  var card = lettered(:gate, [" ", "ab"])
  expect describe(card) == "a (gate fold, 3 blocks)"
  for id in [2, 3] { card.remove(id) }
  expect describe(card) == "Untitled (gate fold, 1 block)"
  card.rewrite(1, Block(:note, "The Corner Delicatessen and Sandwich Bar"))
  expect describe(card) == "The Corner Delicatessen… (gate fold, 1 block)"
}
