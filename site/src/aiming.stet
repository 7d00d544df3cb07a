// A picture's file takes time to read. So its place is noted when she chooses the file, and looked
// for again when the picture is ready.
import ./history
import ./other_tabs
import ./rules/blocks { OwnPicture }
import ./rules/folds { Fold }
import ./rules/picture_files { Refusal }
import ./rules/two_tabs
import ./sitting
import ./studio

pub type Target = block(id: Int) | panel(number: Int, fold: Fold)

// It's good only in that sitting, and not for another version of the same flyer.
pub data Aim { sitting: Int, target: Target }

// These two give none if the view was out of date.
pub fn aim_at_block(id: Int) -> Aim? {
  if not other_tabs.catch_up((seen, saved) => two_tabs.has_same_artwork(seen, saved, id)) {
    return none
  }

  Aim { sitting: sitting.current, target: :block(id) }
}

pub fn aim_at_panel(panel: Int) -> Aim? {
  if not other_tabs.catch_up((seen, saved) => two_tabs.is_same_panel(seen, saved, panel)) {
    return none
  }

  Aim { sitting: sitting.current, target: :panel(panel, studio.draft.fold) }
}

pub fn place(own: OwnPicture, aim: Aim) {
  studio.read_again()
  if aim.sitting != sitting.current { fail Refusal.gone }

  is_saved = match aim.target {
    :block(id) => {
      var block = (studio.draft.item(id) else fail Refusal.gone).block
      block.use_own(own)
      history.change_as_shown_if_it_saves(it => it.rewrite(id, block))
    }
    :panel(number, fold) => {
      if fold != studio.draft.fold { fail Refusal.gone }
      history.change_as_shown_if_it_saves(it => it.append(blocks.own_picture(own), number))
    }
  }

  // A picture that's stored is still lost if the flyer that has it can't be saved.
  if not is_saved { fail Refusal.no_room }
}
