// The panels in the order that a customer discovers them, with blocks to drag between them.
import uploads
import extra/sortable
import ../edits
import ../opening
import ../pictures
import ../rules/fitting { widest_gap }
import ../rules/flyer { cover }
import ../rules/folding
import ../rules/layout { Placed }
import ../selection
import ../studio
import ./artwork { BlockArt }
import ./cut_shadows { CutShadows }
import ./editor
import ./picture_intake
import ./tray

live columns = List.filled_by(studio.sheet.fold.panel_count(), panel => {
  studio.placed.filter(placed => placed.panel == panel)
})

pub view Storyboard() {
  live board = sortable.board(
    @columns,
    placed => placed.id,
    placed => placed.block.name(),
    on.move: edits.move(value.id, value.to.list, value.to.index),
  )

  <div
    class="storyboard"
    style.--sheet-width={studio.sheet.paper.width}
    style.--sheet-height={studio.sheet.paper.height}
    style.--margin={layout.margin}
  >
    for step, name in folding.steps(studio.sheet.fold) key step {
      <section class.current={step == opening.nearest_step}>
        <h3>{name}</h3>
        <div class="spread">
          for number, panel in studio.sheet.fold.panels() if panel.step == step key number {
            <PanelCard board={@board} number={number} name={panel.name}/>
          }
        </div>
      </section>
    }
  </div>
}

// The gap between one panel's blocks, leaving out the room above any that's kept at the foot.
fn spacing(column: [Placed]) -> Int {
  if column.size < 2 { return 0 }
  var least = widest_gap
  for at in 1..column.size {
    least = min(least, column[at].frame.y - column[at - 1].frame.bottom())
  }

  least
}

view PanelCard(board: sortable.board<Placed, Int>, number: Size, name: Str) {
  live bounds = studio.sheet.panel_area(number)
  live colors = studio.theme.colors(number == cover)
  live gap = spacing(@columns[number])

  <div class="panel" style.--width={@bounds.width} style.--between={@gap}>
    <uploads.DropZone on.files={picture_intake.drop(value, number)}>
      <div
        class="paper"
        class.aimed={tray.target?.panel == number}
        class.from-top={studio.draft.is_set_from_top(number)}
        data-paper={number + 1}
        style.--ground={@colors.ground}
        style.--ink={@colors.ink}
        style.--accent-ink={@colors.accent}
      >
        <sortable.Column board={board} index={number} label="Panel {number + 1}, {name}">
          view row(placed) { <BlockCard placed={placed}/> }
        </sortable.Column>
        <svg
          class="overlay"
          viewBox="{@bounds.x} 0 {@bounds.width} {@bounds.height}"
          aria-hidden="true"
        >
          <CutShadows side={studio.sheet.fold.panels()[number].side}/>
        </svg>
        if board.rows(number).is_empty() { <p class="vacant">"Drop a block here"</p> }
      </div>
    </uploads.DropZone>
    <p class="name"><span class="panel-number">"{number + 1}"</span>" {name}"</p>
  </div>
}

view BlockCard(placed: Placed) {
  <div
    class="block"
    class.missing={placed.block.image() is some(image) and pictures.missing.has(image)}
    class.at-foot={placed.block.is_kept_at_foot}
    id="block-{placed.id}"
    role="button"
    tabindex="0"
    aria-label="Edit {placed.block.name()}"
    aria-current={selection.selected?.id == placed.id}
    data-block={placed.block.name()}
    on.click={selection.select(placed.id)}
    on.keydown.enter.prevent={editor.open(placed.id)}
    on.keydown.space.prevent={editor.open(placed.id)}
  >
    <svg viewBox="0 0 {placed.frame.width} {placed.frame.height}" aria-hidden="true">
      <BlockArt placed={placed}/>
    </svg>
    <span class="sr-only">{placed.block.name()}</span>
  </div>
}
