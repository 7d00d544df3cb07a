import json
import test_tabs { BrowserTab, css, open_tab }
import ../helpers { showing, tenths }
import ../rules/area { Area }
import ../rules/blocks { Block }
import ../rules/flyer { Flyer }
import ../rules/folds { Fold }
import ../rules/helpers as rule_helpers { deli }
import ../rules/layout
import ../rules/paper { Paper }
import ../rules/samples
import ../rules/sheet

with test_tabs

// How far the middle of each match is from the left of the paper, in tenths of a millimeter.
fn middles(tab: BrowserTab, selector: Str) -> List<Int> {
  tab.bounding_boxes(css(".printout {selector}")).map(box => {
    ((box.x + box.width / 2.0) * 254.0 / 96.0).round().to_int_clamped(0, 9999)
  })
}

test "the printout has both sides at their true size, and nothing else" {
  tab = open_tab("/")
  expect not tab.is_visible(css(".printout"))
  tab.set_printing(true)
  expect not tab.is_visible(css("h1")) and tab.count(css(".printout .hole")) == 0
  expect middles(tab, "> svg") == [1485, 1485]
  expect middles(tab, ".outside .cut-line") == [488, 488]
  expect middles(tab, ".inside [data-panel='5']") == [2482]
}

test "it has a mark at each end of each crease, on both sides" {
  tab = open_tab("/")
  for (side, x) in [("outside", 976), ("outside", 1973), ("inside", 997), ("inside", 1994)] {
    expect tab.count(css(".printout .{side} [d='M{x} 0 v90 M{x} 2100 v-90']")) == 1
  }

  expect tab.count(css(".printout .fold-mark")) == 4
}

// In tenths of a millimeter.
table true_size(size: Paper) -> (Int, Int) {
  :a4     => (2970, 2100)
  :letter => (2794, 2159)
  :legal  => (3556, 2159)
}

// How far marks 1, 2 and 3 are from the inside's left edge, on office paper, brochure paper and
// thin card. These were worked out by hand.
table true_creases(fold: Fold, size: Paper) -> List<List<Int>> {
  :half   | :a4     => [[1485], [1485], [1485]]
  :half   | :letter => [[1397], [1397], [1397]]
  :half   | :legal  => [[1778], [1778], [1778]]
  :roll   | :a4     => [[1994, 997], [2000, 1000], [2008, 1004]]
  :roll   | :letter => [[1876, 938], [1884, 942], [1890, 945]]
  :roll   | :legal  => [[2384, 1192], [2392, 1196], [2398, 1199]]
  :zigzag | :a4     => [[1980, 990], [1980, 990], [1980, 990]]
  :zigzag | :letter => [[1863, 932], [1863, 932], [1863, 932]]
  :zigzag | :legal  => [[2371, 1186], [2371, 1186], [2371, 1186]]
  :gate   | :a4     => [[732, 2238, 1485], [727, 2243, 1485], [722, 2248, 1485]]
  :gate   | :letter => [[688, 2106, 1397], [683, 2111, 1397], [678, 2116, 1397]]
  :gate   | :legal  => [[879, 2677, 1778], [874, 2682, 1778], [869, 2687, 1778]]
}

// Where the browser draws each match, measured from the top left corner of its page.
fn printed(tab: BrowserTab, side: Str, selector: Str) -> List<Area> {
  page = tab.bounding_box(css(".printout .{side}"))
  tab.bounding_boxes(css(".printout .{side} {selector}")).map(box => Area {
    x: tenths(box.x),
    y: tenths(box.y - page.y),
    width: tenths(box.width),
    height: tenths(box.height),
  })
}

fn expect_page(tab: BrowserTab, side: Str, size: Paper, creases: [Int]) {
  (width, height) = true_size(size)
  expect printed(tab, side, "") == [Area { x: 0, y: 0, width, height }]
  expect printed(tab, side, ".fold-mark") == creases.map(x => Area { x, y: 0, width: 0, height })

  edges = (creases + [0, width]).sorted()
  panels = List.filled_by(creases.size + 1, at => Area {
    x: edges[at],
    y: 0,
    width: edges[at + 1] - edges[at],
    height,
  })

  expect printed(tab, side, "[data-panel] > rect") == panels
}

test "every sheet is printed at its true size, with numbered marks where its panels meet" {
  set_time_limit(120s)
  tab = open_tab("/")
  tab.set_printing(true)
  for flat in sheet.all {
    var card = Flyer(flat.fold)
    card.paper = flat.paper
    card.weight = flat.weight
    tab.store(:local, "flyer", json.encode(card))

    creases = true_creases(flat.fold, flat.paper)[Int(flat.weight)]
    expect_page(tab, "inside", flat.paper, creases)
    expect_page(tab, "outside", flat.paper, creases.map(x => true_size(flat.paper).0 - x))
    expect tab.texts(css(".printout .fold-number"))
      == List.filled_by(creases.size, at => "{at + 1}")
    expect printed(tab, "inside", ".fold-number").map(number => number.x) == creases.map(x => x + 8)
  }
}

test "each line and each coupon is printed where the coupon check takes it to be" {
  set_time_limit(120s)
  tab = open_tab("/")
  tab.set_printing(true)
  for card in [samples.florist(), samples.bike_shop(), samples.bakery()] {
    tab.store(:local, "flyer", json.encode(card))
    for number, panel in card.fold.panels() {
      contents = layout.lay_out(card).filter(placed => placed.panel == number)
      selector = "[data-panel='{number + 1}']"
      wanted = contents.flat_map(placed => placed.art.lines.map(line => placed.area_of(line)))
      drawn = printed(tab, panel.side.name, "{selector} text")
      expect drawn.size == wanted.size

      // A browser's box follows the font, so it may differ by a millimeter. The cut allows for two.
      for at, area in wanted {
        expect area.grown(10).contains(drawn[at]) and drawn[at].grown(10).contains(area)
      }

      cuts = contents.filter(placed => placed.block.kind == :coupon).map(placed => placed.frame)
      if not cuts.is_empty() {
        expect printed(tab, panel.side.name, "{selector} .cut-line") == cuts
      }
    }
  }
}

test "every word is printed, whatever the fold" {
  tab = open_tab("/")
  var printouts = List<List<Text>>()
  for fold in ["Roll", "Half", "Zigzag", "Gate"] {
    tab.click("{fold} fold")
    tab.set_printing(true)
    printed = tab.texts(css(".printout [data-panel] text")).join(" ")
    printouts.push(printed.words().list().map(word => Text(word)).sorted())
    tab.set_printing(false)
  }

  expect printouts[0].has("555-0142") and printouts.all(words => words == printouts[0])
}

test "the panels, the preview, the flat sheet and the printout show the same whole words" {
  lines: List<Text> = [
    "Opening", "hours", "Monday–Friday", "9:00–17:30", "Wednesday", "10:00am–5:30pm",
  ]
  tab = showing(deli())
  expect tab.texts(css("[data-paper='8'] .block text")) == lines
  expect tab.texts(css(".face [data-panel='8'] text")) == lines
  tab.click("Flat sheet")
  expect tab.texts(css(".side-outside [data-panel='8'] text")) == lines
  tab.set_printing(true)
  expect tab.texts(css(".printout [data-panel='8'] text")) == lines
}

test "the inside is turned round for a printer that flips on the long edge" {
  tab = open_tab("/")
  tab.click("Print…")
  tab.type("My printer flips the sheet on its", "Long edge")
  tab.click("Print")
  tab.set_printing(true)
  expect middles(tab, ".outside [data-panel='3']") == [488]
  expect middles(tab, ".inside [data-panel='5']") == [488]
}

test "two coupons that are back to back are printed so, whichever edge the printer flips on" {
  set_time_limit(120s)
  tab = open_tab("/")
  for edge in ["Short edge", "Long edge"] {
    tab.click("Print…")
    tab.type("My printer flips the sheet on its", edge)
    tab.click("Cancel")
    tab.set_printing(true)
    for size in Paper.all {
      // A picture pushes each coupon below the middle, so that it matters which way is up.
      var card = Flyer(:roll)
      card.paper = size
      for panel in [2, 4] {
        card.append(blocks.picture(:cake), panel)
        card.append(Block(:coupon, "Free tea"), panel)
      }

      tab.store(:local, "flyer", json.encode(card))
      (width, height) = true_size(size)
      front = printed(tab, "outside", ".cut-line")[0]
      behind = if edge == "Short edge" {
        Area { ..front, x: width - front.right() }
      } else {
        Area { ..front, y: height - front.bottom() }
      }

      expect printed(tab, "inside", ".cut-line") == [behind]
    }

    tab.set_printing(false)
  }
}

test "the browser's own Print command prints the flyer, even while the dialog is open" {
  tab = open_tab("/")
  tab.click("Print…")
  tab.set_printing(true)
  expect middles(tab, "> svg") == [1485, 1485]
  expect not tab.is_visible(css("dialog"))
}

test "the dialog says how to fold, and repeats any warning" {
  tab = open_tab("/")
  tab.click("Zigzag fold")
  tab.click("Print…")
  expect tab.texts(css(".advice li"))
    == ["At mark 1, fold the right side underneath.", "At mark 2, fold the left side over the top."]
  expect tab.has_text(css(".reminders"), "“Free coffee” cuts into “Find us” on panel 6")
  expect tab.is_visible("Print anyway")
}

test "it repeats a warning of a crowded panel too" {
  var card = Flyer(:half)
  card.append(Block(:note, body: "x\n".repeat(60)), 2)
  tab = showing(card)
  tab.click("Print…")
  expect tab.texts(css(".reminders li"))
    == ["Panel 3 is so full that its type is hard to read. Move a block off it."]
  expect tab.is_visible("Print anyway")
}

test "the way that the printer flips is remembered" {
  tab = open_tab("/")
  tab.click("Print…")
  tab.type("My printer flips the sheet on its", "Long edge")
  tab.reload()
  expect tab.attribute(css(".printout .inside > g"), "transform") == "rotate(180 1485 1050)"
  tab.click("Print…")
  expect tab.value("My printer flips the sheet on its") == "long_edge"
}
