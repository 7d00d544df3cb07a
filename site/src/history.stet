// Undo and Redo. Every change to the flyer is made here, so that it can be taken back.
import extra/undo { History }
import ./other_tabs
import ./rules/flyer { Flyer }
import ./sitting
import ./studio

data Version { sitting: Int, card: Flyer }

var steps = History<Version>.new(max_steps: 200)

// The block that's being typed in. All of that typing is one step to undo.
var typing_in: Int? = none

pub live can_undo = @steps.can_undo()
pub live can_redo = @steps.can_redo()

fn current_version() -> Version { Version { sitting: sitting.current, card: studio.draft } }

pub fn end_typing() { @typing_in = none }

pub fn clear() {
  @steps.clear()
  end_typing()
}

// Makes one step to undo. It doesn't look at what's saved, so its caller has to have done that.
pub fn change_as_shown(make_change: fn(edit Flyer), typed_block: Int? = none) {
  var changed = copy studio.draft
  make_change(edit changed)
  if changed == studio.draft { return }
  if typed_block is none or typed_block != @typing_in { @steps.record(current_version()) }
  @typing_in = typed_block
  studio.save(changed)
}

// The same, for a change that mustn't stand unless it's saved. If the save fails, this puts back
// the flyer and its history, and returns false.
pub fn change_as_shown_if_it_saves(make_change: fn(edit Flyer)) -> Bool {
  (before, steps_before) = (copy studio.draft, copy @steps)
  change_as_shown(make_change)
  if not studio.has_save_failed { return true }

  @steps = steps_before
  studio.save(before)
  false
}

pub fn step_back() {
  if not other_tabs.catch_up((_, _) => false) { return }
  var version = current_version()
  if @steps.undo(edit version) { restore(version) }
  end_typing()
}

pub fn step_forward() {
  if not other_tabs.catch_up((_, _) => false) { return }
  var version = current_version()
  if @steps.redo(edit version) { restore(version) }
}

fn restore(version: Version) {
  sitting.resume(version.sitting)
  var restored = copy studio.draft
  restored.restore(version.card)
  studio.save(restored)
}
