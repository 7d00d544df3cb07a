// Draws what's printed. These views go inside an <svg> whose units are tenths of a millimeter.
import icons { Icon }
import ../pictures
import ../rules/area { Area }
import ../rules/blocks { Motif }
import ../rules/flyer { cover }
import ../rules/images { Image }
import ../rules/layout { Placed }
import ../studio

// One panel, at its place on the sheet.
pub view PanelArt(number: Int) {
  colors = studio.theme.colors(number == cover)

  <g
    data-panel={number + 1}
    style.--ground={colors.ground}
    style.--ink={colors.ink}
    style.--accent-ink={colors.accent}
  >
    <Rectangle bounds={studio.sheet.panel_area(number)} fill={colors.ground}/>
    for placed in studio.placed if placed.panel == number {
      <g transform="translate({placed.frame.x} {placed.frame.y})"><BlockArt placed={placed}/></g>
    }
  </g>
}

// One block, with its top left corner at the origin. It takes the colors of the panel around it.
pub view BlockArt(placed: Placed) {
  bounds = Area { ..placed.frame, x: 0, y: 0 }

  <g>
    if placed.block.kind == :coupon { <CutLine bounds={bounds}/> }
    if placed.block.is_drawing() { <Picture motif={placed.block.motif} bounds={bounds}/> }
    if placed.block.image() is some(image) and placed.picture_area() is some(area) {
      <OwnPicture
        image={image}
        bounds={Area { ..area, x: area.x - placed.frame.x, y: area.y - placed.frame.y }}
      />
    }
    for at, bar in placed.art.bars key at {
      <Rectangle bounds={bar.area} rx="14" class="tone-{bar.tone.name}"/>
    }
    for at, line in placed.art.lines key at {
      <text
        class="font-{line.font.name} tone-{line.tone.name}"
        x={line.area.x}
        y={line.area.y + line.size * 94 / 100}
        font-size={line.size}
        textLength={line.area.width}
        lengthAdjust="spacingAndGlyphs"
      >
        {line.text}
      </text>
    }
  </g>
}

pub view Rectangle(bounds: Area, ...rect) {
  <rect x={bounds.x} y={bounds.y} width={bounds.width} height={bounds.height} .../>
}

view CutLine(bounds: Area) {
  <Rectangle bounds={bounds} class="cut-line"/>
  <g class="drawing" transform="translate(40 -22)">
    <rect class="tone-reversed" x="-6" width="56" height="44" rx="22"/>
    <Icon name={icons.scissors} width="44" height="44"/>
  </g>
}

// The browser fits it whole inside its bounds. It's blank while it's loading or missing.
view OwnPicture(image: Image, bounds: Area) {
  live address = pictures.address_of(image)

  if @address is some(href) {
    <image href={href} x={bounds.x} y={bounds.y} width={bounds.width} height={bounds.height}/>
  }
}

// A medallion, which is designed in a square of 100 around the origin.
view Picture(motif: Motif, bounds: Area) {
  scale = F64(min(bounds.width, bounds.height)) / 100.0

  <g transform="translate({bounds.width / 2} {bounds.height / 2}) scale({scale})">
    <circle class="rays" r="46" pathLength="120"/>
    <circle class="tone-faint" r="39"/>
    <g class="drawing motif" transform="translate(-24 -24)">
      <Icon name={drawing_of(motif)} width="48" height="48"/>
    </g>
  </g>
}

pub table drawing_of(motif: Motif) -> icons.Drawing {
  :wheat     => icons.wheat
  :croissant => icons.croissant
  :coffee    => icons.coffee
  :cake      => icons.cake
  :pizza     => icons.pizza
  :carrot    => icons.carrot
  :flower    => icons.flower_2
  :sprout    => icons.sprout
  :bike      => icons.bike
  :wrench    => icons.wrench
  :scissors  => icons.scissors
  :shirt     => icons.shirt
  :book      => icons.book_open
  :paw       => icons.paw_print
  :gift      => icons.gift
  :shop      => icons.store
}
