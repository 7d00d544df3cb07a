// The flyer that's being made, which is saved in the browser, and the changes that the views can
// ask for.
import page
import storage
import extra/undo { History }
import widgets/toasts
import ./rules/blocks { Block, Kind, OwnPicture }
import ./rules/cutting
import ./rules/flyer { Flyer }
import ./rules/folds { Fold }
import ./rules/layout
import ./rules/paper { Paper, Weight }
import ./rules/picture_files { Refusal }
import ./rules/rearranging
import ./rules/safe_spots { Spot }
import ./rules/samples
import ./rules/shelf
import ./rules/themes { Theme }
import ./rules/two_tabs

var first_flyer = as_another(samples.bakery())

live store = storage.slot("flyer", @first_flyer, on.outside_change: follow_other_tab())
live shelf_store = storage.slot("shelf", List<Flyer>(), shows_notice: false)

// Each flyer that comes onto the page gets a number, which it keeps through edits and Undo.
var flyers_seen = 0
pub var flyer_number = 0

data Version { flyer_number: Int, card: Flyer }

var history = History<Version>.new(max_steps: 200)

// The block that's being typed in. All of that typing is one step to undo.
var typing_in: Int? = none

pub live can_undo = @history.can_undo()
pub live can_redo = @history.can_redo()

pub live draft = @store.value.known_as(@store.value.identity())
pub live earlier_flyers = @shelf_store.value
pub live sheet = @draft.sheet()
pub live theme = @draft.theme
pub live placed = layout.lay_out(@draft)
pub live clashes = cutting.clashes(@sheet, @placed)
pub live crowded = layout.crowded_panels(@placed)
pub live broken_words = layout.broken_words(@placed)

var selected_id: Int? = none
pub live selected = @draft.items.first_where(item => item.id == @selected_id)

// The flyer as it was before another tab's latest save.
var last_shown = @draft

pub fn select(id: Int?) {
  @selected_id = id
  @typing_in = none
}

fn current_version() -> Version { Version { flyer_number: @flyer_number, card: @draft } }

fn number_new_flyer() {
  @flyers_seen += 1
  @flyer_number = @flyers_seen
}

// A blank flyer, a sample or a file is never a version of an earlier flyer, however like one it is.
pub fn as_another(card: Flyer) -> Flyer { card.known_as(page.uuid()) }

// Once a save has failed, this tab hears nothing of what others save. `set` would write over that.
fn save(card: Flyer) {
  @store.change(it => it = copy card)
  @last_shown = card
}

// Undo mustn't take back what another tab has done, and a form mustn't turn to another block.
fn follow_other_tab() {
  @history.clear()
  @typing_in = none
  if @selected_id is some(id) and not two_tabs.is_same_block(@last_shown, @draft, id) {
    select(none)
  }

  if not two_tabs.is_same_flyer(@last_shown, @draft) { number_new_flyer() }
  @last_shown = @draft
}

// A tab that the browser has frozen misses what others save, so this shows the saved flyer. If that
// isn't the one that she saw, `still_holds` is given both, and says whether her action can go
// ahead.
fn catch_up(still_holds: fn(Flyer, Flyer) -> Bool) -> Bool {
  seen = copy @draft
  @store.read_again()
  if @draft == seen or still_holds(seen, @draft) { return true }

  toasts.show(
    "The flyer was changed in another tab, so your change wasn't made. This is how it stands now.",
    kind: :warning,
    duration: 9s,
  )
  false
}

// This is for a change that names no block or panel, and so suits whatever flyer is saved.
fn reread_and_change(make_change: fn(edit Flyer)) {
  @store.read_again()
  change_as_shown(make_change)
}

// Makes one step to undo. It doesn't look at what's saved, so its caller has to have done that.
fn change_as_shown(make_change: fn(edit Flyer), typed_block: Int? = none) {
  var changed = copy @draft
  make_change(edit changed)
  if changed == @draft { return }
  if typed_block is none or typed_block != @typing_in { @history.record(current_version()) }
  @typing_in = typed_block
  save(changed)
}

// The same, for a change that mustn't stand unless it's saved. If the save fails, this puts back
// the flyer and its history, and returns false.
fn change_as_shown_if_it_saves(make_change: fn(edit Flyer)) -> Bool {
  (before, steps) = (copy @draft, copy @history)
  change_as_shown(make_change)
  if not @store.has_failed { return true }

  @history = steps
  save(before)
  false
}

pub fn step_back() {
  if not catch_up((_, _) => false) { return }
  var version = current_version()
  if @history.undo(edit version) { restore(version) }
  @typing_in = none
}

pub fn step_forward() {
  if not catch_up((_, _) => false) { return }
  var version = current_version()
  if @history.redo(edit version) { restore(version) }
}

fn restore(version: Version) {
  @flyer_number = version.flyer_number
  var restored = copy @draft
  restored.restore(version.card)
  save(restored)
}

pub fn choose_fold(fold: Fold) {
  if fold != @draft.fold {
    reread_and_change(it => rearranging.change_fold(edit it, fold))
  }
}

pub fn choose_paper(size: Paper) { reread_and_change(it => it.paper = size) }
pub fn choose_weight(weight: Weight) { reread_and_change(it => it.weight = weight) }
pub fn choose_theme(choice: Theme) { reread_and_change(it => it.theme = choice) }
pub fn start_at_top(is_on: Bool) { reread_and_change(it => it.starts_at_top = is_on) }

pub fn add(kind: Kind, panel: Int, index: Int) {
  if not catch_up((seen, saved) => two_tabs.is_same_panel(seen, saved, panel)) { return }
  var id: Int? = none
  change_as_shown(it => id = it.add(kind.example(), panel, index))
  select(id)
}

pub fn add_where_there_is_room(kind: Kind) {
  @store.read_again()
  add(kind, layout.emptiest_panel(@draft.fold, @placed), @placed.size)
}

// Returns false if the view was out of date, and nothing was moved.
pub fn move(id: Int, panel: Int, index: Int) -> ignorable Bool {
  is_sure = catch_up((seen, saved) => {
    two_tabs.is_untouched(seen, saved, id) and two_tabs.is_same_panel(seen, saved, panel)
  })

  if is_sure { change_as_shown(it => it.move(id, panel, index)) }
  is_sure
}

pub fn remove(id: Int) {
  if catch_up((seen, saved) => two_tabs.is_untouched(seen, saved, id)) {
    change_as_shown(it => it.remove(id))
  }
}

pub type Rescue = moved(Spot) | nowhere_safe | out_of_date

pub fn move_to_safety(coupon: Int) -> Rescue {
  if not catch_up((seen, saved) => two_tabs.is_untouched(seen, saved, coupon)) {
    return :out_of_date
  }

  var spot: Spot? = none
  change_as_shown(it => spot = safe_spots.move_to_safety(edit it, coupon))
  if spot is some(found) { :moved(found) } else { :nowhere_safe }
}

pub fn rewrite(id: Int, reword: fn(edit Block), is_typed: Bool = false) {
  shown = (@draft.item(id) else return).block
  var hers = copy shown
  reword(edit hers)

  // Another tab may have saved newer words in the block's other fields.
  var merged = copy hers
  is_sure = catch_up((seen, saved) => {
    found = saved.item(id) else return false
    merged = two_tabs.merge(shown, hers, found.block) else return false
    two_tabs.is_same_block(seen, saved, id)
  })

  if is_sure {
    change_as_shown(it => it.rewrite(id, merged), typed_block: if is_typed { id } else { none })
  }
}

// Where a picture is to go, once its file has been read.
pub type Target = block(id: Int) | panel(number: Int, fold: Fold)
pub data Aim { flyer_number: Int, target: Target }

// These two give none if the view was out of date.
pub fn aim_at_block(id: Int) -> Aim? {
  if not catch_up((seen, saved) => two_tabs.has_same_artwork(seen, saved, id)) { return none }
  Aim { flyer_number: @flyer_number, target: :block(id) }
}

pub fn aim_at_panel(panel: Int) -> Aim? {
  if not catch_up((seen, saved) => two_tabs.is_same_panel(seen, saved, panel)) { return none }
  Aim { flyer_number: @flyer_number, target: :panel(panel, @draft.fold) }
}

pub fn place(own: OwnPicture, aim: Aim) {
  @store.read_again()
  if aim.flyer_number != @flyer_number { fail Refusal.gone }

  is_saved = match aim.target {
    :block(id) => {
      var block = (@draft.item(id) else fail Refusal.gone).block
      block.use_own(own)
      change_as_shown_if_it_saves(it => it.rewrite(id, block))
    }
    :panel(number, fold) => {
      if fold != @draft.fold { fail Refusal.gone }
      change_as_shown_if_it_saves(it => it.append(blocks.own_picture(own), number))
    }
  }

  // A picture that's stored is still lost if the flyer that has it can't be saved.
  if not is_saved { fail Refusal.no_room }
}

// Saved text that this page can't read might have any picture.
pub fn may_need_picture(digest: Str) -> Bool {
  @store.read_again()
  @shelf_store.read_again()
  @store.is_unreadable
    or @shelf_store.is_unreadable
    or shelf.needs_picture(@draft, @earlier_flyers, digest)
}

pub data NoRoomToKeep { card: Flyer }

// Puts her flyer under Earlier flyers, and `other` on the page. If there's no room to keep hers,
// this fails and changes nothing, unless she has `given_up` that very one.
pub fn open(other: Flyer, given_up: Flyer?) {
  @store.read_again()
  hers = copy @draft
  if not shelf.is_worth_keeping(hers) { return replace(other) }

  listed_before = @shelf_store.change(it => {
    before = copy it
    kept = shelf.twin_of(it, hers) else hers
    shelf.put(edit it, kept)
    before
  })

  // If hers has pushed out the one that she's opening, that's lost unless it's saved on the page.
  is_pushed_out = listed_before.has(other) and not @earlier_flyers.has(other)
  if not @shelf_store.has_failed and replace(other, must_be_saved: is_pushed_out) { return }

  // There's no room, so the list goes back to how it was.
  @shelf_store.change(it => it = copy listed_before)
  if @draft != given_up { fail NoRoomToKeep { card: copy @draft } }
  replace(other)
}

// Returns false only if `other` had to be saved and couldn't be, and then nothing has changed.
fn replace(other: Flyer, must_be_saved: Bool = false) -> ignorable Bool {
  arrival = other.known_as(other.identity())
  if not must_be_saved {
    change_as_shown(it => it.replace_with(arrival))
  } else if not change_as_shown_if_it_saves(it => it.replace_with(arrival)) {
    return false
  }

  number_new_flyer()
  select(none)
  true
}
