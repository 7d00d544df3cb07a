// The flyers that others have taken the place of, newest first. Undo lasts only until the page is
// closed, so these are what keep the owner's work.
import unicode
import ./flyer { Flyer }
import ./samples

const recent_entries = 20
const recent_flyers = 20

// Whether this is the newest entry of some other flyer than `replaced`.
spec fn is_newest_of_other(shelf: [Flyer], at: Int, replaced: Flyer) -> Bool {
  shelf[at].identity() != replaced.identity()
    and every earlier in 0..at { shelf[earlier].identity() != shelf[at].identity() }
}

// How many different flyers the first entries have, apart from `replaced`.
spec fn others_before(shelf: [Flyer], end: Int, replaced: Flyer) -> Int {
  range_list(0, end).count(at => is_newest_of_other(shelf, at, replaced))
}

// The shelf keeps its newest entries, and also the newest entry of each of its last flyers, so that
// many versions of one flyer can't push out another.
pub fn put(edit shelf: List<Flyer>, replaced: Flyer) {
  claim shelf.first() == replaced

  // It doesn't push out any of the 19 before it.
  claim every at in 0..min(19, old shelf.size) { shelf.has((old shelf)[at]) }

  // Nor does it push out the newest entry of any of the last 19 other flyers, however many versions
  // have come since.
  claim every at, entry in old shelf {
    if is_newest_of_other(old shelf, at, replaced) and others_before(old shelf, at, replaced) < 19 {
      shelf.has(entry)
    }
  }

  var kept: List<Flyer> = [replaced], flyers = Set.of([replaced.identity()])
  for at, entry in shelf {
    invariant every identity: Text {
      flyers.has(identity)
        == (identity == replaced.identity()
          or any done in 0..at { shelf[done].identity() == identity })
    }

    invariant flyers.size == 1 + others_before(shelf, at, replaced)
    invariant kept.first() == replaced and kept.size <= at + 1
    invariant every done in 0..at {
      if done < 19
          or (is_newest_of_other(shelf, done, replaced)
            and others_before(shelf, done, replaced) < 19) {
        kept.has(shelf[done])
      }
    }

    is_new_flyer = flyers.add(entry.identity())
    if entry == replaced { continue }
    if kept.size < recent_entries or (is_new_flyer and flyers.size <= recent_flyers) {
      kept.push(entry)
    }
  }

  shelf = kept
}

// The entry that can stand for `card`, so that it isn't listed twice. A flyer that isn't on the
// shelf, such as a file that's opened again, may be just like the newest entry of another. It's
// never taken for an older entry, which would then pass for that flyer's newest.
pub fn twin_of(shelf: [Flyer], card: Flyer) -> Flyer? {
  identity = card.identity()
  versions = shelf.filter(kept => kept.identity() == identity)
  if not versions.is_empty() { return versions.first_where(kept => are_alike(kept, card)) }

  var flyers = Set<Text>()
  for kept in shelf {
    if flyers.add(kept.identity()) and are_alike(kept, card) { return kept }
  }

  none
}

// Whether she would see no difference. A flyer's blocks get new ids each time that it's opened, and
// a file gets a new identity too.
fn are_alike(one: Flyer, other: Flyer) -> Bool {
  one.numbered_from(1).without_identity() == other.numbered_from(1).without_identity()
}

// A blank flyer or a sample can be had from New, so looking through those mustn't fill the shelf.
pub fn is_worth_keeping(card: Flyer) -> Bool {
  contents = card.items.map(item => item.block)
  templates = [Flyer(card.fold), samples.bakery(), samples.florist(), samples.bike_shop()]
  templates.all(template => template.items.map(item => item.block) != contents)
}

// Whether a picture's bytes have to stay in the browser for a later visit.
pub fn needs_picture(draft: Flyer, shelf: [Flyer], digest: Str) -> Bool {
  claim result == (shows(draft, digest) or any kept in shelf { shows(kept, digest) })

  has_picture(draft, digest) or shelf.any(kept => has_picture(kept, digest))
}

spec fn shows(card: Flyer, digest: Str) -> Bool {
  any item in card.items { item.block.image() is some(image) and image.digest == digest }
}

fn has_picture(card: Flyer, digest: Str) -> Bool {
  card.items.any(item => item.block.image() is some(image) and image.digest == digest)
}

pub fn describe(card: Flyer) -> Text {
  titled = card.items.first_where(item => not item.block.title.is_blank())
  name = unicode.truncate(titled?.block.name() else "Untitled", 24)
  "{name} ({card.fold.name} fold, {card.items.size.with_noun("block", "blocks")})"
}
