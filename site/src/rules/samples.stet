// Finished flyers to start from.
import ./blocks { Block, picture }
import ./flyer { Flyer }
import ./folds { Fold }
import ./themes { Theme }

fn assemble(fold: Fold, theme: Theme, panels: [List<Block>]) -> Flyer {
  var made = Flyer(fold)
  made.theme = theme
  for panel, contents in panels {
    for block in contents { made.append(block, panel) }
  }

  made
}

pub fn bakery() -> Flyer {
  story =
    "We mill our own flour, and give every loaf two slow days to rise. Come in while it's warm."
  week = "Tue–Fri: 7am–5pm\nSaturday: 7am–3pm\nSunday: 8am–1pm\nMonday: Closed"
  assemble(:roll, :crust, [
    [
      picture(:wheat),
      Block(
        :headline,
        "Early Bird Bakery",
        body: "Bread worth getting up for",
        detail: "NOW OPEN ON MILL LANE",
      ),
    ],
    [Block(:note, "Hello, neighbor", body: story), picture(:croissant)],
    [
      picture(:coffee),
      Block(:coupon, "Free coffee", body: "with any pastry, before 9am", detail: "EARLYBIRD"),
      Block(:coupon, "$2 off", body: "your first sourdough loaf", detail: "FIRSTLOAF"),
    ],
    [
      Block(:note, "Opening offers"),
      Block(:offer, "Country loaf", body: "Our sourdough, with a crust that sings.", detail: "$6"),
      Block(
        :offer,
        "Six croissants",
        body: "Folded by hand, with far too much butter.",
        detail: "$14",
      ),
      Block(:offer, "Soup and a roll", body: "A new soup every day, from noon.", detail: "$8"),
      Block(:offer, "Cinnamon bun", body: "Out of the oven at ten.", detail: "$3"),
    ],
    [
      picture(:cake),
      Block(:note, "Cakes to order", body: "Give us three days and a reason to celebrate."),
    ],
    [
      Block(:hours, "Opening hours", body: week),
      Block(:contact, "Find us", body: "12 Mill Lane, by the bridge\n555-0142\nearlybird.example"),
    ],
  ])
}
