// Which panel a block goes to when it's clicked in the tray, and not dragged.
import ./flyer { cover }
import ./folds { Fold }
import ./layout { Placed }

// The panel that has the least on it. The cover counts only while it's bare.
pub fn emptiest_panel(fold: Fold, all: [Placed]) -> Int {
  // Its type has shrunk only if every panel after the cover has shrunk at least as far.
  claim every placed in all {
    if placed.panel == result and placed.zoom < 100 {
      every panel in cover + 1..fold.panel_count() {
        any other in all { other.panel == panel and other.zoom <= placed.zoom }
      }
    }
  }

  if all.all(placed => placed.panel != cover) { return cover }

  var emptiest = cover + 1
  for panel in cover + 2..fold.panel_count() {
    (zoom, best_zoom) = (zoom_on(all, panel), zoom_on(all, emptiest))
    if zoom > best_zoom
        or (zoom == best_zoom and height_on(all, panel) < height_on(all, emptiest)) {
      emptiest = panel
    }
  }

  emptiest
}

fn zoom_on(all: [Placed], panel: Int) -> Int {
  claim result <= 100 and every placed in all { placed.panel != panel or result <= placed.zoom }
  claim result == 100 or any placed in all { placed.panel == panel and placed.zoom == result }

  var zoom = 100
  for placed in all {
    if placed.panel == panel { zoom = min(zoom, placed.zoom) }
  }

  zoom
}

fn height_on(all: [Placed], panel: Int) -> Int {
  all.sum(placed => {
    if placed.panel == panel { placed.picture_area()?.height else placed.art.height } else { 0 }
  })
}
