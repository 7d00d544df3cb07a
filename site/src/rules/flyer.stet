// A flyer's blocks, in the order that a customer finds them, and the changes that can be made.
import codec
import json { Json }
import sha256
import ./blocks { Block }
import ./folds { Fold }
import ./images { Image }
import ./paper { Paper, Weight }
import ./sheet { Sheet }
import ./themes { Theme }

pub const cover = 0

pub data Item { key id: Int, panel: Int, block: Block }

pub type Flyer {
  pub readonly fold: Fold,
  pub readonly items: List<Item> = [],
  pub paper: Paper = :a4,
  pub weight: Weight = :office,
  pub theme: Theme = :crust,
  pub starts_at_top: Bool = false,
  next_id: Int = 1,
  // For each number of panels that has been tried, the panel that each item was on. It's forgotten
  // when a block is added, moved or removed.
  arrangements: Map<Int, List<Int>> = Map(),
  // Older versions of the page saved none.
  given_identity: Text? = none,
}
  // Every block is on a panel that this fold has.
  claim every item in @items { 0 <= item.panel < @fold.panel_count() and item.id < @next_id }
  // Each block is listed once, and the list follows the panels.
  // allow(slow-guard): One sheet of paper holds a few dozen blocks.
  claim every later in 0..@items.size {
    every earlier in 0..later {
      @items[earlier].id != @items[later].id and @items[earlier].panel <= @items[later].panel
    }
  }

// Saved text that breaks those claims isn't loaded.
pub Flyer is Json
Item is Json

pub fn Flyer.new(fold: Fold) -> Flyer { Flyer { fold } }

// Which flyer this is a version of, for Earlier flyers. It doesn't say whether the flyer on the
// page has been replaced (see sitting.stet). One that was given no identity is known by all that it
// holds.
pub fn Flyer.identity(self) -> Text {
  @given_identity else codec.hex(sha256.sha256(json.encode(self))[..16])
}

pub fn Flyer.known_as(self, identity: Str) -> Flyer {
  Flyer { ..self, given_identity: Text(identity) }
}

// It has the identity that it had, but no change to what it holds can alter that any more.
pub fn Flyer.with_lasting_identity(self) -> Flyer { @known_as(@identity()) }

// This is for comparing what two flyers hold, whichever flyers they're versions of.
pub fn Flyer.without_identity(self) -> Flyer { Flyer { ..self, given_identity: none } }

pub fn Flyer.sheet(self) -> Sheet { Sheet { fold: @fold, paper: @paper, weight: @weight } }

pub fn Flyer.item(self, id: Int) -> Item? { @items.first_where(item => item.id == id) }

pub fn Flyer.items_on(self, panel: Int) -> List<Item> { @items.filter(item => item.panel == panel) }

// The cover stays centered, even if the other panels don't.
pub fn Flyer.is_set_from_top(self, panel: Int) -> Bool { @starts_at_top and panel != cover }

// Her own pictures, each once.
pub fn Flyer.images(self) -> Set<Image> {
  claim every image: Image {
    result.has(image) == any item in @items { item.block.image() == image }
  }

  Set.of(@items.filter_map(item => item.block.image()))
}

pub spec fn Flyer.has_identity_and_settings_of(self, other: Flyer) -> Bool {
  @given_identity == other.given_identity
    and @paper == other.paper
    and @weight == other.weight
    and @theme == other.theme
    and @starts_at_top == other.starts_at_top
}

pub spec fn Flyer.is_last_on_its_panel(self, id: Int) -> Bool {
  every at, item in @items {
    if item.id == id {
      every later in at + 1..@items.size { @items[later].panel != item.panel }
    }
  }
}

// Where an item goes in the list to have `index` of its panel's items above it, or all of them.
fn position_for(items: [Item], panel: Int, index: Int) -> Size {
  proved require every later in 0..items.size {
    every earlier in 0..later { items[earlier].panel <= items[later].panel }
  }

  claim result <= items.size
  claim every at in 0..result { items[at].panel <= panel }
  claim every at in result..items.size { items[at].panel >= panel }
  claim if index >= items.count(item => item.panel == panel) {
    every at in result..items.size { items[at].panel > panel }
  }

  var above = 0
  for at, item in items {
    if item.panel > panel or (item.panel == panel and above >= index) { return at }
    if item.panel == panel { above += 1 }
  }

  items.size
}

// Puts a new block on a panel, below `index` others, and returns its id.
pub fn Flyer.add(edit self, block: Block, panel: Int, index: Int) -> Int {
  require 0 <= panel < @fold.panel_count()
  claim is_permutation(@items, old @items + [Item { id: result, panel, block }])
  claim @items.filter(item => item.id != result) == old @items
  claim @fold == old @fold and @has_identity_and_settings_of(old self)

  id = @next_id
  @next_id += 1
  @arrangements.clear()
  @items.insert(position_for(@items, panel, index), Item { id, panel, block })
  id
}

// Puts a new block last on a panel, below all the others.
pub fn Flyer.append(edit self, block: Block, panel: Int) -> ignorable Int {
  @add(block, panel, @items.size)
}

pub fn Flyer.move(edit self, id: Int, panel: Int, index: Int) {
  require 0 <= panel < @fold.panel_count()
  claim @items.size == old @items.size
  claim every item in old @items {
    @items.has(if item.id == id { Item { ..item, panel } } else { item })
  }

  claim @items.filter(item => item.id != id) == (old @items).filter(item => item.id != id)
  claim if index >= (old @items).count(item => item.panel == panel and item.id != id) {
    @is_last_on_its_panel(id)
  }

  claim @fold == old @fold and @has_identity_and_settings_of(old self)

  from = @items.find_where(item => item.id == id) else return
  moved = Item { ..@items.remove(from), panel }
  prove @items.filter(item => item.id != id) == (old @items).filter(item => item.id != id)
  prove @items.count(item => item.panel == panel)
    == (old @items).count(item => item.panel == panel and item.id != id)
  @items.insert(position_for(@items, panel, index), moved)
  @arrangements.clear()
}

pub fn Flyer.remove(edit self, id: Int) {
  claim @items == (old @items).filter(item => item.id != id)
  claim @fold == old @fold and @has_identity_and_settings_of(old self)

  @items.retain(item => item.id != id)
  @arrangements.clear()
}

pub fn Flyer.rewrite(edit self, id: Int, block: Block) {
  // That block is replaced where it stands. All else is kept, even the remembered arrangements.
  claim @items
    == (old @items).map(item => if item.id == id { Item { ..item, block } } else { item })
  claim identical(self, Flyer { ..old self, items: @items })

  at = @items.find_where(item => item.id == id) else return
  @items[at].block = block
}

// The same flyer, with its blocks numbered in order from `first`.
pub fn Flyer.numbered_from(self, first: Int) -> Flyer {
  claim result.items.size == @items.size and result.next_id == first + @items.size
  claim every at, item in @items { result.items[at] == Item { ..item, id: first + at } }
  claim identical(result, Flyer { ..self, items: result.items, next_id: result.next_id })

  items = List.filled_by(@items.size, at => Item { ..@items[at], id: first + at })
  Flyer { ..self, items, next_id: first + items.size }
}

// Another flyer's blocks get ids that this one has never used, so that a tab or a form that still
// holds an old id can't reach them.
pub fn Flyer.replace_with(edit self, other: Flyer) {
  claim @next_id >= old @next_id and every item in @items { item.id >= old @next_id }
  claim @items.map(item => (item.panel, item.block))
    == other.items.map(item => (item.panel, item.block))
  claim @fold == other.fold and @has_identity_and_settings_of(other)

  self = other.numbered_from(@next_id)
}

// This is for Undo and Redo. The blocks have their own ids back, and no id is freed for a new one.
pub fn Flyer.restore(edit self, version: Flyer) {
  claim @next_id >= old @next_id and identical(self, Flyer { ..version, next_id: @next_id })

  self = Flyer { ..version, next_id: max(@next_id, version.next_id) }
}

// Where the items were when the flyer last had as many panels as `fold` has.
pub fn Flyer.known_arrangement(self, fold: Fold) -> List<Int>? {
  if fold.panel_count() == @fold.panel_count() { return @items.map(item => item.panel) }
  panels = try @arrangements.get(fold.panel_count())
  if panels.size == @items.size { panels } else { none }
}

spec fn is_sound(proposed: [Int], items: [Item], fold: Fold) -> Bool {
  proposed.size == items.size and every at, panel in proposed {
    0 <= panel < fold.panel_count()
      and (panel == cover) == (items[at].panel == cover)
      and (at == 0 or proposed[at - 1] <= panel)
  }
}

// Changes the fold, and moves each item to the panel that's proposed for it. The claims hold
// whatever is proposed, since an item goes to the nearest panel that keeps them true.
pub fn Flyer.refold(edit self, fold: Fold, proposed: [Int]) {
  require proposed.size == @items.size
  claim @fold == fold and @has_identity_and_settings_of(old self)

  // Every block is kept, word for word and in order, and the cover has just what it had.
  claim @items.size == old @items.size
  claim every at, item in old @items { @items[at].id == item.id and @items[at].block == item.block }
  claim every at, item in old @items { (@items[at].panel == cover) == (item.panel == cover) }

  // The old arrangement is remembered, and a sound proposal is followed exactly.
  claim @arrangements.get(old @fold.panel_count()) == (old @items).map(item => item.panel)
  claim if is_sound(proposed, old @items, fold) {
    every at, panel in proposed { @items[at].panel == panel }
  }

  @arrangements[@fold.panel_count()] = @items.map(item => item.panel)

  var earliest = cover + 1
  for at in 0..@items.size {
    // The items that are done are in order, and none is past `earliest`.
    invariant every later in 0..at {
      @items[later].panel <= earliest
        and every earlier in 0..later { @items[earlier].panel <= @items[later].panel }
    }

    invariant if is_sound(proposed, old @items, fold) {
      earliest == (if at == 0 { cover + 1 } else { max(cover + 1, proposed[at - 1]) })
        and every done in 0..at { @items[done].panel == proposed[done] }
    }

    if @items[at].panel == cover { continue }
    earliest = proposed[at].clamp(earliest, fold.panel_count() - 1)
    @items[at].panel = earliest
  }

  @fold = fold
}
