// The flyers that others have taken the place of, newest first. Undo lasts only until the page is
// closed, so these are what keep the owner's work.
import unicode
import ./flyer { Flyer }
import ./samples

const most_flyers = 20

pub fn put(edit shelf: List<Flyer>, replaced: Flyer) {
  claim shelf.first() == replaced

  // It doesn't push out any of the 19 before it.
  claim every at in 0..min(19, old shelf.size) { shelf.has((old shelf)[at]) }

  if shelf.find(replaced) is some(at) { _ = shelf.remove(at) }
  shelf.insert(0, replaced)
  shelf.truncate(most_flyers)
}

// A flyer gets new ids each time that it's opened, which mustn't put it on the shelf twice.
pub fn twin_of(shelf: [Flyer], card: Flyer) -> Flyer? {
  shelf.first_where(kept => kept.numbered_from(1) == card.numbered_from(1))
}

// A blank flyer or a sample can be had from New, so looking through those mustn't fill the shelf.
pub fn is_worth_keeping(card: Flyer) -> Bool {
  contents = card.items.map(item => item.block)
  templates = [Flyer(card.fold), samples.bakery(), samples.florist(), samples.bike_shop()]
  templates.all(template => template.items.map(item => item.block) != contents)
}

// Whether a picture's bytes have to stay in the browser for a later visit.
pub fn needs_picture(draft: Flyer, shelf: [Flyer], digest: Str) -> Bool {
  claim result == (shows(draft, digest) or any kept in shelf { shows(kept, digest) })

  has_picture(draft, digest) or shelf.any(kept => has_picture(kept, digest))
}

spec fn shows(card: Flyer, digest: Str) -> Bool {
  any item in card.items { item.block.image() is some(image) and image.digest == digest }
}

fn has_picture(card: Flyer, digest: Str) -> Bool {
  card.items.any(item => item.block.image() is some(image) and image.digest == digest)
}

pub fn describe(card: Flyer) -> Text {
  titled = card.items.first_where(item => not item.block.title.is_blank())
  name = unicode.truncate(titled?.block.name() else "Untitled", 24)
  "{name} ({card.fold.name} fold, {card.items.size.with_noun("block", "blocks")})"
}
