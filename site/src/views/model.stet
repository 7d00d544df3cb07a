// The flyer in three dimensions, which opens as it would in a customer's hands.
import icons { Icon }
import ../opening
import ../rules/folding
import ../rules/pose
import ../studio
import ./artwork { PanelArt }

const pixels_per_step = 160.0

pub view Model() {
  var is_held = false

  fn let_go() {
    if @is_held { opening.go_to(opening.nearest_step) }
    @is_held = false
  }

  <div class="model">
    <div
      class="scene"
      role="img"
      aria-label="The folded flyer"
      style.--sheet-width={studio.sheet.paper.width}
      style.--sheet-height={studio.sheet.paper.height}
      on.pointerdown={@is_held = event.button == 0}
      on.pointermove={if @is_held { opening.pull(-event.dx / pixels_per_step) }}
      on.pointerup={let_go()}
      on.pointercancel={let_go()}
    >
      <Leaves/>
    </div>
    <Steps/>
  </div>
}

view Leaves() {
  live poses = pose.poses(studio.sheet, opening.progress)

  <div class="leaves">
    for leaf, place in @poses key leaf {
      <div
        class="leaf"
        style.--width={studio.sheet.widths()[leaf]}
        style.--x={place.x}
        style.--z={place.z}
        style.--angle={place.angle}
        style.--slant={place.slant()}
      >
        for number, panel in studio.sheet.fold.panels() if panel.leaf == leaf key number {
          <Face number={number}/>
        }
      </div>
    }
  </div>
}

view Face(number: Int) {
  bounds = studio.sheet.panel_area(number)

  <div class="face {studio.sheet.fold.panels()[number].side.name}">
    <svg viewBox="{bounds.x} 0 {bounds.width} {bounds.height}"><PanelArt number={number}/></svg>
    <span class="panel-number">"{number + 1}"</span>
  </div>
}

view Steps() {
  <div class="steps" role="group" aria-label="Steps in opening it">
    for step, name in folding.steps(studio.sheet.fold) key step {
      <button
        class="plain step"
        aria-pressed={step == opening.nearest_step}
        on.click={opening.go_to(step)}
      >
        {name}
      </button>
    }
    <button class="plain play" on.click={opening.play()}>
      <Icon name={icons.play}/>"Watch it open"
    </button>
    <small>"or drag it sideways"</small>
  </div>
}
