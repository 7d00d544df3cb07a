# Reviews

Each tells of the code as it was then. README.md gives what still holds, most of it under Limits.

## 2027-01-08, of 5d0eea6

I read the rules and the views, and drove the built page in Chromium. Heights are in millimeters from
the sheet's top edge.

These showed nothing wrong:

- 300 random flyers with both switches, mixed scripts and odd picture shapes, half of them at a phone's
  width. The editor was within 0.2 mm of the printout, no letter was lost, and no line left its block's
  sides or met another.
- Drags, the keys, Undo, pasting a picture, and two tabs that edit one block or free a picture.
- Pictures that are turned, mirrored, tiny, very long, heavy or cut short.
- A flyer's file opened twice, cut short, or with a block listed twice or on a missing panel.
- A flyer of 201 blocks, where a new fold took 0.3 s and Move the coupon 3.3 s.

### Bugs, worst first

**1. New loses her saved flyer if the browser's storage is nearly full.** It's rare: the page's own
flyers are unlikely to fill it, so I filled it as another page on the same site might.

- Input: change the bakery's headline. Fill localStorage with other keys until 2,000 characters are
  free. Edits still save, and last through a reload. Choose New, Blank flyer or Florist sample, and reload.
- Right: her flyer is still there, on the page or under Earlier flyers, since README.md says that a
  replaced flyer can be had back.
- Seen: the new flyer is saved over hers, and there are no earlier flyers. Before the reload the page
  says "This is a new flyer" and "Your changes couldn't be saved on this device". That reads as if the
  saved flyer were untouched.

**2. Move the coupon takes a kept coupon off the foot, and sends a heading there instead.**

- Input: a blank A4 roll, with Start panels at the top. Drag a new note to panel 2, a new coupon to
  panel 3 and a new contact block to panel 5. Keep the last two at the foot, and click Move the coupon.
- Right: on panel 2 the note stays at 8.5, and the coupon starts at 159.2. The ticket wants headings
  level and such a coupon as low as it can go. That place is safe: moving it there by hand brings no warning.
- Seen: the coupon goes above the note and starts at 128.2. The note, which isn't kept at the foot, falls
  from 8.5 to 182.5, and the top 12 cm of the panel are blank. Both switches still show as on.

**3. A sample whose blocks she has moved to other panels can be lost.**

- Input: on a first visit, drag "Opening hours" from panel 6 to the bottom of panel 5. Choose New, Blank
  flyer, and reload.
- Right: it's under Earlier flyers, since its blocks were changed. It is if she drops that block at the
  top of panel 5 instead.
- Seen: there are no earlier flyers, and nothing told her that it wouldn't be kept.

### For the owner to decide

README.md allows each of these, and I saw each happen.

- **Earlier flyers counts versions, and drops the oldest without a word.** With Dinner open, and Lunch and
  Christmas in the list, I went between Dinner and Lunch and typed one letter each time. After 19 visits
  Christmas was gone, pushed out by versions of the other two that can't be told apart. Also, with a full
  list, opening the oldest, pressing Undo and reloading loses that one.
- **A sample with only a new fold, colors or Start panels at the top isn't kept,** though the ticket says
  that the switches last through Earlier flyers.
- **A full panel can move,** though the ticket says that nothing on one does. A note of 54 lines has the
  warning that its panel is too full, and Start panels at the top moves it from 13.2 to 8.5.
- **A wrapped Hebrew line that happens to begin with a Latin word is in the wrong order,** with no warning.
  On an A4 roll's panel 2, a note that says `אפשר להזמין אצלנו עוגות וגם WhatsApp בכל יום עד הערב.` has
  "WhatsApp" at the left of its second line, where it's read last.
- **A tab that runs an older version turns her pictures into drawings** and both switches off, as soon as
  it saves. The new page then gives no warning.
- **The browser's own Print command leaves out a picture that's still loading.**
- **A saved file keeps a small photo's tags,** which may say where it was taken.
- **A saved flyer that's damaged gives way to the bakery sample,** with no message.

The owner has already accepted the limits on the zigzag's Back, the scissors' way in, a moved coupon's
neighbors, undoing typing and mirroring, so they aren't listed again.

## 2027-01-08, of 2424859

The code is the same as in the review above, so I looked where that one didn't, and didn't try its bugs
again. I drove the built page in Chromium. Touch, the input method and high contrast were its emulations.

These showed nothing wrong:

- Six runs of 150 random actions. Undo and Redo went back through every printout, and a reload kept the last.
- A frozen tab, the browser's Back button, and a restart with a picture that only an earlier flyer has.
- Editing and Undo while storage is full or blocked, Undo of a fold in the middle of a drag, and Delete
  in the print dialog.
- Every step of the folded preview in all four folds, and drags by touch.
- The print styles with a large minimum font, and in high contrast.
- Tabs, soft hyphens and odd spaces in text, odd lines of hours, and Ctrl+Z after an entry was cut.
- Twelve pictures of 8 MB each. Typing kept up, and their file took 4 s to save and 13 s to open.

### Bugs, worst first

None of them loses a saved flyer.

**1. On a phone, Print and a form's Done run off the screen.**

- Input: open the page on a touch screen that's 360 pixels wide, and tap a block. It has to be a touch
  screen, since a window of that width with a mouse is fine.
- Right: the page fits, as the test "every fold fits a phone" says it does.
- Seen: the page is 406 pixels wide, and scrolls sideways, at 320, 360, 375 and 390. At 360, half of Print
  and of Done is cut off, with the right end of every field, while Remove shows whole. At 320, Done is
  wholly off the screen.

**2. In high contrast, the editor's words can't be read.**

- Input: open the bakery sample with forced colors on, as Windows' contrast themes have them.
- Right: each panel shows its words on its paper, as the folded preview and the printout still do.
- Seen: the panels lose their color and their edges. In a light theme the cover's name and tagline are
  white on white, so they seem to be gone. In a dark one, the offers, hours and address are dark brown on black.

**3. Japanese that doesn't fit is cut silently if she leaves the form while it's still underlined.**

- Input: put 55 characters in a coupon's Code. Enter 平日のみ有効です through an input method, and click
  Done, or another block, without confirming it first.
- Right: she's told that the end was left out, as she is if she confirms it or clicks another field.
  README.md says that nothing that's typed is dropped silently.
- Seen: the field shows all of it until the click. Then the code ends in 平日のみ有, and there's no message,
  either once the form has closed or when she opens it again.

### For the owner to decide

README.md allows each of these, and I saw each happen.

- **A new fold can take a kept coupon off the foot, and send a heading there.** Start a blank A4 roll with
  Start panels at the top. Put a kept coupon on panel 2, a note on 3, and a note and four offers on 4, all
  new. Choose Half. The coupon rises from 159.2 to 128.2, and panel 3's note goes under it, from 8.5 to
  182.5. It looks like bug 2 above, but Move the coupon plays no part.
- **So can a click in the tray,** though she chose no panel. With three notes on each other panel, a new
  offer went under a lone kept coupon, and lifted it from 159.2 to 126.9.
- **Delete removes the block that's selected, even if another has the focus.** Click "Hello, neighbor", Tab to
  the croissant and press Delete. The note goes, with no message. Undo brings it back.
- **Adding a block and removing it again forgets her other folds.** With the bakery, choose Half, add a note,
  remove it and choose Roll. The coffee drawing and "Cinnamon bun" are on other panels than before.
- **A new fold never relieves the Back.** A half fold with 13 offers there and a note on each inside panel
  becomes a gate with all 13 on panel 8, which is too full, and four empty panels.
- **A pasted line break of another kind isn't a break.** U+000B prints as an empty box, and U+2028 runs the
  two lines together. There's no warning, though the editor shows both.
