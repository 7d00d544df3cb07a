// Finished flyers to start from.
import ./blocks { Block, picture }
import ./flyer { Flyer }
import ./folds { Fold }
import ./themes { Theme }

fn assemble(fold: Fold, theme: Theme, panels: [List<Block>]) -> Flyer {
  var made = Flyer(fold)
  made.theme = theme
  for panel, contents in panels {
    for block in contents { made.append(block, panel) }
  }

  made
}

pub fn bakery() -> Flyer {
  story =
    "We mill our own flour, and give every loaf two slow days to rise. Come in while it's warm."
  week = "Tue–Fri: 7am–5pm\nSaturday: 7am–3pm\nSunday: 8am–1pm\nMonday: Closed"
  assemble(:roll, :crust, [
    [
      picture(:wheat),
      Block(
        :headline,
        "Early Bird Bakery",
        body: "Bread worth getting up for",
        detail: "NOW OPEN ON MILL LANE",
      ),
    ],
    [Block(:note, "Hello, neighbor", body: story), picture(:croissant)],
    [
      picture(:coffee),
      Block(:coupon, "Free coffee", body: "with any pastry, before 9am", detail: "EARLYBIRD"),
      Block(:coupon, "$2 off", body: "your first sourdough loaf", detail: "FIRSTLOAF"),
    ],
    [
      Block(:note, "Opening offers"),
      Block(:offer, "Country loaf", body: "Our sourdough, with a crust that sings.", detail: "$6"),
      Block(
        :offer,
        "Six croissants",
        body: "Folded by hand, with far too much butter.",
        detail: "$14",
      ),
      Block(:offer, "Soup and a roll", body: "A new soup every day, from noon.", detail: "$8"),
      Block(:offer, "Cinnamon bun", body: "Out of the oven at ten.", detail: "$3"),
    ],
    [
      picture(:cake),
      Block(:note, "Cakes to order", body: "Give us three days and a reason to celebrate."),
    ],
    [
      Block(:hours, "Opening hours", body: week),
      Block(:contact, "Find us", body: "12 Mill Lane, by the bridge\n555-0142\nearlybird.example"),
    ],
  ])
}

pub fn florist() -> Flyer {
  assemble(:gate, :fern, [
    [picture(:flower), Block(:headline, "Petal & Stem", body: "Spring is just inside")],
    [
      Block(:note, "Grown here", body: "Every stem comes from a farm in the valley."),
      picture(:sprout),
    ],
    [
      Block(:note, "Tied by hand", body: "Tell us who it's for, and we'll do the rest."),
      picture(:gift),
    ],
    [picture(:scissors), Block(:coupon, "15% off", body: "your first bouquet", detail: "BLOOM")],
    [
      Block(:note, "Bouquets"),
      Block(:offer, "Tulips", body: "Twenty stems, in any colors.", detail: "$18"),
      Block(:offer, "Peonies", body: "Here for six weeks only.", detail: "$32"),
      Block(:offer, "Meadow", body: "Whatever looks best today.", detail: "$24"),
    ],
    [
      Block(:note, "Plants"),
      Block(:offer, "Ferns", body: "Happy in a dim corner.", detail: "$12"),
      Block(:offer, "Herbs", body: "Three pots for a windowsill.", detail: "$9"),
      Block(:offer, "Orchids", body: "Easier than they look.", detail: "$28"),
    ],
    [picture(:flower), Block(:coupon, "Free vase", body: "when you spend $40", detail: "VASE")],
    [
      Block(:hours, "Open", body: "Mon–Sat: 9–6\nSunday: 10–2"),
      Block(:contact, "Visit", body: "4 Orchard Row\n555-0177"),
    ],
  ])
}

pub fn bike_shop() -> Flyer {
  assemble(:half, :harbor, [
    [picture(:bike), Block(:headline, "Spoke Folk", body: "In by ten, riding by five")],
    [
      Block(:note, "Repairs"),
      Block(:offer, "Flat tire", body: "Fixed while you wait, with a new tube.", detail: "$12"),
      Block(:offer, "Brakes and gears", body: "No more squeaks or slips.", detail: "$35"),
      Block(:offer, "Wheel truing", body: "We take the wobble out.", detail: "$20"),
      Block(:offer, "Full service", body: "Stripped, cleaned and rebuilt.", detail: "$90"),
    ],
    [
      picture(:wrench),
      Block(:note, "Learn to do it yourself", body: "Our free class meets on Thursdays at six."),
      Block(:coupon, "Free safety check", body: "for any bike, of any age"),
    ],
    [
      Block(:hours, "Workshop hours", body: "Mon–Fri: 8am–6pm\nSaturday: 9am–4pm"),
      Block(:contact, "Roll in", body: "88 Canal Street\n555-0119"),
    ],
  ])
}
