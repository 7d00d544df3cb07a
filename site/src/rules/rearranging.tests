import json
import ./blocks { Block, Kind }
import ./helpers { lettered, letters, photo }

// Gives every block the same long text, so that two of them about fill a narrow panel.
fn wordy(fold: Fold, panels: [Str]) -> Flyer {
  var card = lettered(fold, panels)
  for item in copy card.items {
    card.rewrite(item.id, Block { ..item.block, body: "line\n".repeat(14) })
  }

  card
}

test "more panels spread the blocks out, in order" {
  var card = wordy(:half, ["ab", "cdef", "gh", "i"])
  change_fold(edit card, :gate)
  expect letters(card) == ["ab", "c", "d", "e", "f", "g", "h", "i"]
}

test "fewer panels share the blocks evenly" {
  var card = wordy(:roll, ["a", "bcd", "e", "f", "g", "hi"])
  change_fold(edit card, :half)
  expect letters(card) == ["a", "bcd", "efg", "hi"]
}

test "a tall block counts for more than a short one" {
  var card = lettered(:roll, ["", "a", "b", "c", "d", ""])
  card.rewrite(1, Block(:note, "a", body: "line\n".repeat(14)))
  change_fold(edit card, :half)
  expect letters(card) == ["", "a", "bcd", ""]
}

test "and so does a tall picture of hers" {
  var card = Flyer(:roll)
  card.append(photo(100, 200), 1)
  for panel in 2..=4 { card.append(Block(:note, body: "line\n".repeat(10)), panel) }
  change_fold(edit card, :half)
  expect card.items.map(item => item.panel) == [1, 2, 2, 2]
}

test "small neighbors stay together, and spare panels come last" {
  var card = lettered(:half, ["a", "bc", "d", "e"])
  change_fold(edit card, :roll)
  expect letters(card) == ["a", "bc", "d", "", "", "e"]
}

test "trying other folds and coming back restores the owner's arrangement" (tried: List<Fold>) {
  var card = wordy(:roll, ["a", "", "bcde", "", "f", "g"])
  for fold in tried { change_fold(edit card, fold) }
  change_fold(edit card, :roll)
  expect letters(card) == ["a", "", "bcde", "", "f", "g"]
}

test "an old arrangement doesn't undo a move that was made since" {
  var card = lettered(:roll, ["a", "b", "c", "", "", "d"])
  change_fold(edit card, :half)
  card.move(2, 3, 1)
  change_fold(edit card, :roll)
  expect letters(card) == ["a", "c", "", "", "", "db"]
}

test "an empty flyer takes any fold" (fold: Fold) {
  var card = Flyer(:half)
  change_fold(edit card, fold)
  expect card.fold == fold and card.items.is_empty()
}

// With few numbers, random steps often name the same block or panel.
type Small = Int where 0 <= it <= 7

type Step =
  | add(Kind, panel: Small, index: Small)
  | move(id: Small, panel: Small, index: Small)
  | remove(id: Small)
  | rewrite(id: Small, Kind)
  | choose(Fold)
  | reload

// The model is a list of ids for each panel.
fn ids_by_panel(card: Flyer) -> List<List<Int>> {
  List.filled_by(card.fold.panel_count(), panel => card.items_on(panel).map(item => item.id))
}

fn put(edit ids: List<Int>, id: Int, index: Int) { ids.insert(min(index, ids.size), id) }

test "any edits and folds agree with a plain list for each panel" (steps: List<Step>) {
  var card = lettered(:roll, ["a", "bc", "", "d", "", "e"])
  var model: List<List<Int>> = [[1], [2, 3], [], [4], [], [5]]
  var remembered = Map<Int, List<List<Int>>>()
  for step in steps {
    match step {
      :add(kind, number, index) => {
        panel = number % model.size
        put(edit model[panel], card.add(kind.example(), panel, index), index)
        remembered.clear()
      }
      :move(id, number, index) => {
        panel = number % model.size
        card.move(id, panel, index)
        if model.any(ids => ids.has(id)) {
          for edit ids in model { ids.retain(other => other != id) }
          put(edit model[panel], id, index)
          remembered.clear()
        }
      }
      :remove(id) => {
        card.remove(id)
        for edit ids in model { ids.retain(other => other != id) }
        remembered.clear()
      }
      :rewrite(id, kind) => card.rewrite(id, kind.example())
      :choose(fold) => {
        remembered[model.size] = model
        change_fold(edit card, fold)

        // The model doesn't say how the panels between the first and the last are filled.
        between = ids_by_panel(card)[1..fold.panel_count() - 1]
        model =
          remembered.get(fold.panel_count()) else (model[..1] + between + model[model.size - 1..])
      }
      :reload => card = json.decode<Flyer>(json.encode(card))
    }

    expect ids_by_panel(card) == model
  }
}

test "a file whose remembered arrangement is wrong still keeps every block" {
  wrong = each("[]", "[0,1]", "[0,1,2,3,4]", "[3,-1,99]")
  var card = lettered(:half, ["a", "b", "", "c"])
  change_fold(edit card, :roll)
  saved = json.encode(card)
  expect saved.contains("[0,1,3]")

  card = json.decode<Flyer>(saved.replace("[0,1,3]", wrong))
  change_fold(edit card, :half)
  expect letters(card) == ["a", "b", "", "c"]
}
