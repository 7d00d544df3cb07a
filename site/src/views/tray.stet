// New blocks, to drag onto a panel or to add with a click.
import icons { Icon }
import page
import extra/sortable/dragging { Point }
import ../edits
import ../rules/blocks { Kind }
import ../studio

pub data Target { panel: Int, index: Int }

// Where the block that's being dragged would land.
pub var target: Target? = none

fn target_at(pointer: Point) -> Target? {
  for panel in 0..studio.sheet.fold.panel_count() {
    box = page.rect("[data-paper='{panel + 1}']") else continue
    (across, down) = ((pointer.x - box.x) / box.width, (pointer.y - box.y) / box.height)
    if not (0.0 <= across <= 1.0 and 0.0 <= down <= 1.0) { continue }

    y = down * F64(studio.sheet.paper.height)
    index = studio.placed.count(placed => {
      placed.panel == panel and F64(placed.frame.y + placed.frame.height / 2) < y
    })

    return Target { panel, index }
  }

  none
}

pub view Tray() {
  var held: Kind? = none

  // A drag that ends on its own button is followed by a click, which mustn't add a block.
  var was_dragged = false

  live drag = dragging.drag<Kind>(
    on.lift: lift(value),
    on.follow: aim(),
    on.drop: drop(),
    on.cancel: let_go(),
  )

  task cancel_on_escape {
    run while @held is not none

    await Window.wait_for_key("Escape")
    @drag.stop()
    let_go()
  }

  fn lift(kind: Kind) {
    @held = kind
    @was_dragged = true
    aim()
  }

  fn aim() { @target = target_at(@drag.pointer) }

  fn drop() {
    if @held is some(kind) and target_at(@drag.pointer) is some(place) {
      edits.add(kind, place.panel, place.index)
    }

    let_go()
  }

  fn let_go() {
    @held = none
    @target = none
  }

  <div class="tray" on.touchmove={if @drag.is_lifted { event.prevent_default() }}>
    <h2>"Drop blocks in the order customers should find them"</h2>
    for kind in Kind.all key kind {
      <button
        class="small"
        aria-label="Add {kind.name}"
        on.pointerdown={
          @was_dragged = false
          @drag.begin(kind, event.handle, on_handle: true)
        }
        on.click={
          is_by_key = event.click_count == 0
          if is_by_key or not @was_dragged { edits.add_where_there_is_room(kind) }
        }
      >
        <Icon name={icon_of(kind)}/>{kind.label}
      </button>
    }
    if @held is some(kind) {
      <div class="carried" style.left="{@drag.pointer.x}px" style.top="{@drag.pointer.y}px">
        <Icon name={icon_of(kind)}/>{kind.label}
      </div>
    }
  </div>
}

table icon_of(kind: Kind) -> icons.Drawing {
  :headline => icons.megaphone
  :offer    => icons.tag
  :hours    => icons.clock
  :coupon   => icons.scissors
  :contact  => icons.map_pin
  :note     => icons.pilcrow
  :picture  => icons.image
}
