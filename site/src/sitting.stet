// A sitting lasts from when a flyer comes onto this tab's page until another takes its place. It
// goes on through edits, and Undo and Redo bring an earlier sitting back with its flyer.
//
// Three questions could each be put as "is it the same flyer?", and their answers can differ.
//
// - Is it still what she was working on? Compare `sitting.current`, which is never saved. Use this
//   for work that ends later, such as placing a picture.
// - Are these two versions of one flyer? Compare `Flyer.identity`, which is saved. Use this for
//   Earlier flyers. If she opens an older version of the flyer that's on the page, the identity is
//   the same but the sitting is new.
// - Did another tab edit the flyer, or replace it? Ask `two_tabs.seems_replaced`, which guesses
//   from the blocks. Its only use is to end the sitting, since this tab can't see the other's.

var begun = 0
pub var current = 0

pub fn begin() {
  @begun += 1
  @current = @begun
}

pub fn resume(earlier: Int) { @current = earlier }
