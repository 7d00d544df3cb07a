// Both sides of the unfolded sheet, with each panel's width and the holes that coupons leave.
import extra/zoomable { Zoomable }
import ../rules/folds { Side }
import ../rules/paper { millimeters }
import ../studio
import ./artwork { PanelArt }
import ./cut_shadows { CutShadows }

pub view FlatSheet() {
  <Zoomable label="Both sides of the sheet" fills>
    <div class="sides">
      for side in Side.all key side { <SheetSide side={side}/> }
    </div>
  </Zoomable>
}

view SheetSide(side: Side) {
  size = studio.sheet.paper
  numbers = studio.sheet.panels_on(side)
  widths = numbers.map(number => millimeters(studio.sheet.panel_area(number).width)).join(" + ")

  <figure class="side-{side.name}">
    <figcaption><b>{side.label}</b>" {widths} = {millimeters(size.width)} mm"</figcaption>
    <svg viewBox="0 0 {size.width} {size.height}" role="img" aria-label={side.label}>
      for number in numbers { <PanelArt number={number}/> }
      for number in numbers[1..] {
        x = studio.sheet.panel_area(number).x
        <line class="crease" x1={x} x2={x} y2={size.height}/>
      }
      <CutShadows side={side}/>
    </svg>
    <ol>
      for number in numbers { <PanelLabel number={number}/> }
    </ol>
  </figure>
}

view PanelLabel(number: Int) {
  panel = studio.sheet.fold.panels()[number]

  <li style.flex-grow={studio.sheet.panel_area(number).width}>
    "{number + 1}. {panel.name}"
    if folds.is_tucked(studio.sheet.fold, panel.leaf) { <small>" tucks in"</small> }
  </li>
}
