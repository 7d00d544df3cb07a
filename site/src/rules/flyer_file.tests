import ./blocks
import ./helpers { photo }

fn two_pictures() -> Contents {
  var card = Flyer(:roll)
  for block in [photo(3, 2, size: :small), photo(1, 1), photo(3, 2)] { card.append(block, 1) }
  pictures = [(photo(3, 2), "red"), (photo(1, 1), "blue")].filter_map(((block, color)) => {
    (try block.image(), concat([color]))
  })

  Contents { flyer: card, pictures }
}

test "a file has the flyer, and each of its pictures once" {
  text = write(two_pictures())
  expect read(text) == two_pictures()
  expect text.ends_with(`"pictures":{"3x2":"cmVk","1x1":"Ymx1ZQ=="}}`)
}

test "damage to one picture loses only that one" {
  damage = each(`"https://example.com/a.png"`, "7", "null", `{"href":"/a.png"}`)
  whole = two_pictures()
  expect read(write(whole).replace(`"cmVk"`, damage))
    == Contents { flyer: whole.flyer, pictures: whole.pictures[1..] }
}

test "a flyer opens whatever has become of its pictures" {
  member = each(`"lost":`, `"pictures":[],"lost":`, `"pictures":null,"lost":`)
  expect read(write(two_pictures()).replace(`"pictures":`, member))
    == Contents { flyer: two_pictures().flyer, pictures: [] }
}

test "a file from before there were pictures opens as it did" {
  old_file = `{"fold":"half","items":[{"id":1,"panel":0,"block":{"kind":"picture","title":"",`
    + `"body":"","detail":"","motif":"cake","is_essential":false}}],"paper":"a4",`
    + `"weight":"office","theme":"crust","next_id":2,"arrangements":[]}`
  var card = Flyer(:half)
  card.append(blocks.picture(:cake), 0)
  expect read(old_file) == Contents { flyer: card, pictures: [] }
}
