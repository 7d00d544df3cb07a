// What a tab can be sure of, when it shows the flyer `seen` and another tab has since left `saved`.
import ./blocks { Block, Kind, Motif, OwnPicture }
import ./flyer { Flyer }

// This page never gives one id to two blocks, but a tab that runs an older version of it does. So a
// block also has to be of the same kind, and there has to be a sign that it's on the same flyer.
pub fn is_same_block(seen: Flyer, saved: Flyer, id: Int) -> Bool {
  claim if result {
    seen.item(id) is some(hers)
      and saved.item(id) is some(found)
      and found.block.kind == hers.block.kind
  }

  claim if saved.fold == seen.fold and seen.item(id) is some(hers) and saved.item(id) == hers {
    result
  }

  hers = seen.item(id) else return false
  found = saved.item(id) else return false
  if found.block.kind != hers.block.kind { return false }

  // Another block that's just as it was will do.
  if seen.items.any(other => other.id != id and saved.item(other.id)?.block == other.block) {
    return true
  }

  // Otherwise it needs two of these three, since no single edit changes more than one.
  has_its_words = found.block == hers.block
  has_its_place = saved.fold == seen.fold and found.panel == hers.panel
  has_its_company = company(saved) == company(seen)
  [has_its_words, has_its_place, has_its_company].count(it => it) >= 2
}

fn company(card: Flyer) -> List<(Int, Kind)> {
  card.items.map(item => (item.id, item.block.kind)).sorted_by(it => it.0)
}

// A block is moved or removed only if she has seen all that it says.
pub fn is_untouched(seen: Flyer, saved: Flyer, id: Int) -> Bool {
  claim if result {
    saved.item(id) is some(found) and seen.item(id)?.block == found.block
  }

  is_same_block(seen, saved, id) and saved.item(id)?.block == seen.item(id)?.block
}

// A block gets a new picture only if she has seen the one that it has.
pub fn has_same_artwork(seen: Flyer, saved: Flyer, id: Int) -> Bool {
  is_same_block(seen, saved, id)
    and saved.item(id).map(item => artwork(item.block))
      == seen.item(id).map(item => artwork(item.block))
}

// Whether a panel is still on the same flyer, in the same fold and with the same blocks on it.
pub fn is_same_panel(seen: Flyer, saved: Flyer, panel: Int) -> Bool {
  claim if result {
    saved.fold == seen.fold and ids_on(saved, panel) == ids_on(seen, panel)
  }

  saved.fold == seen.fold
    and ids_on(saved, panel) == ids_on(seen, panel)
    and ids_on(seen, panel).all(id => is_same_block(seen, saved, id))
    and (seen.items.is_empty() or seen.items.any(item => is_same_block(seen, saved, item.id)))
}

// Whether the other tab seems to have opened a flyer, rather than edited this one. Identities can't
// tell, since it may have opened another version of this flyer (see sitting.stet). A blank flyer
// has nothing to be known by, so it counts as edited until it has more than a first block.
pub fn seems_replaced(seen: Flyer, saved: Flyer) -> Bool {
  if seen.items.is_empty() { return saved.items.size > 1 }
  not seen.items.any(item => is_same_block(seen, saved, item.id))
}

fn ids_on(card: Flyer, panel: Int) -> List<Int> { card.items_on(panel).map(item => item.id) }

spec fn keeps_both<T: Equal>(seen: T, hers: T, saved: T, merged: T) -> Bool {
  (hers == seen or merged == hers)
    and (saved == seen or merged == saved)
    and (merged == hers or merged == saved)
}

// A block with both her edit and the other tab's, or none if one would write over the other.
pub fn merge(seen: Block, hers: Block, saved: Block) -> Block? {
  claim if result is some(merged) {
    merged.kind == saved.kind
      and keeps_both(seen.title, hers.title, saved.title, merged.title)
      and keeps_both(seen.body, hers.body, saved.body, merged.body)
      and keeps_both(seen.detail, hers.detail, saved.detail, merged.detail)
      and keeps_both(seen.motif, hers.motif, saved.motif, merged.motif)
      and keeps_both(seen.own, hers.own, saved.own, merged.own)
      and keeps_both(seen.size, hers.size, saved.size, merged.size)
      and keeps_both(seen.is_essential, hers.is_essential, saved.is_essential, merged.is_essential)
      and keeps_both(
        seen.is_kept_at_foot, hers.is_kept_at_foot, saved.is_kept_at_foot, merged.is_kept_at_foot,
      )
  }

  // An edit is refused only if both changed one field, or if hers changed nothing that she saw.
  spec is_apart = (hers.title == seen.title or saved.title == seen.title)
    and (hers.body == seen.body or saved.body == seen.body)
    and (hers.detail == seen.detail or saved.detail == seen.detail)
    and (artwork(hers) == artwork(seen) or artwork(saved) == artwork(seen))
    and (hers.size == seen.size or saved.size == seen.size)
  claim if is_apart and (hers != seen or saved == seen) { result is not none }

  // Here there's no telling which field she meant, as when her key didn't fit.
  if hers == seen and saved != seen { return none }
  (motif, own) = try newest(artwork(seen), artwork(hers), artwork(saved))
  Block {
    kind: saved.kind,
    title: try newest(seen.title, hers.title, saved.title),
    body: try newest(seen.body, hers.body, saved.body),
    detail: try newest(seen.detail, hers.detail, saved.detail),
    motif,
    own,
    size: try newest(seen.size, hers.size, saved.size),
    is_essential: try newest(seen.is_essential, hers.is_essential, saved.is_essential),
    is_kept_at_foot: try newest(seen.is_kept_at_foot, hers.is_kept_at_foot, saved.is_kept_at_foot),
  }
}

// A drawing and her own picture take each other's place, so they count as one field.
fn artwork(block: Block) -> (Motif, OwnPicture?) { (block.motif, block.own) }

fn newest<T: Equal + Copy>(seen: T, hers: T, saved: T) -> T? {
  if hers == seen or hers == saved { saved } else if saved == seen { hers } else { none }
}
