// The flyers that others have taken the place of, newest first. Undo lasts only until the page is
// closed, so these are what keep the owner's work.
import unicode
import ./flyer { Flyer }
import ./samples

const most_flyers = 20

// Whether no entry before this one is a version of the same flyer.
spec fn is_newest(shelf: [Flyer], at: Int) -> Bool {
  every earlier in 0..at { shelf[earlier].identity() != shelf[at].identity() }
}

// How many different flyers the first entries have, apart from `replaced`.
spec fn others_before(shelf: [Flyer], end: Int, replaced: Flyer) -> Int {
  range_list(0, end)
    .count(at => is_newest(shelf, at) and shelf[at].identity() != replaced.identity())
}

pub fn put(edit shelf: List<Flyer>, replaced: Flyer) {
  claim shelf.first() == replaced

  // It doesn't push out any of the 19 before it.
  claim every at in 0..min(19, old shelf.size) { shelf.has((old shelf)[at]) }

  // Nor does it push out the newest entry of any of the last 19 other flyers, however many versions
  // have come since.
  claim every at, entry in old shelf {
    if is_newest(old shelf, at)
        and entry.identity() != replaced.identity()
        and others_before(old shelf, at, replaced) < 19 {
      shelf.has(entry)
    }
  }

  if shelf.find(replaced) is some(at) { _ = shelf.remove(at) }
  shelf.insert(0, replaced)
  shelf.truncate(most_flyers)
}

// The entry that can stand for `card`, so that it isn't listed twice. A flyer that isn't on the
// shelf, such as a file that's opened again, may be just like the newest entry of another. It's
// never taken for an older entry, which would then pass for that flyer's newest.
pub fn twin_of(shelf: [Flyer], card: Flyer) -> Flyer? {
  identity = card.identity()
  versions = shelf.filter(kept => kept.identity() == identity)
  if not versions.is_empty() { return versions.first_where(kept => are_alike(kept, card)) }

  var flyers = Set<Text>()
  for kept in shelf {
    if flyers.add(kept.identity()) and are_alike(kept, card) { return kept }
  }

  none
}

// A flyer's blocks get new ids each time that it's opened.
fn are_alike(one: Flyer, other: Flyer) -> Bool {
  one.numbered_from(1).known_as("") == other.numbered_from(1).known_as("")
}

// A blank flyer or a sample can be had from New, so looking through those mustn't fill the shelf.
pub fn is_worth_keeping(card: Flyer) -> Bool {
  contents = card.items.map(item => item.block)
  templates = [Flyer(card.fold), samples.bakery(), samples.florist(), samples.bike_shop()]
  templates.all(template => template.items.map(item => item.block) != contents)
}

// Whether a picture's bytes have to stay in the browser for a later visit.
pub fn needs_picture(draft: Flyer, shelf: [Flyer], digest: Str) -> Bool {
  claim result == (shows(draft, digest) or any kept in shelf { shows(kept, digest) })

  has_picture(draft, digest) or shelf.any(kept => has_picture(kept, digest))
}

spec fn shows(card: Flyer, digest: Str) -> Bool {
  any item in card.items { item.block.image() is some(image) and image.digest == digest }
}

fn has_picture(card: Flyer, digest: Str) -> Bool {
  card.items.any(item => item.block.image() is some(image) and image.digest == digest)
}

pub fn describe(card: Flyer) -> Text {
  titled = card.items.first_where(item => not item.block.title.is_blank())
  name = unicode.truncate(titled?.block.name() else "Untitled", 24)
  "{name} ({card.fold.name} fold, {card.items.size.with_noun("block", "blocks")})"
}
