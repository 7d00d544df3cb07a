// A word is printed whole, on one line, if it could fit across its block at about 7 points.
import ./area { Area }
import ./blocks { Block, Kind }
import ./cutting
import ./designs
import ./flyer { Flyer }
import ./fonts { Font }
import ./layout { Placed }
import ./sheet { Sheet }
import ./themes { Theme }
import ./text_checks

const a4_gate = Sheet { fold: :gate }
const letter_gate = Sheet { fold: :gate, paper: :letter }
const deli_hours = Block(:hours, body: "Monday–Friday: 9:00–17:30\nWednesday: 10:00am–5:30pm")

// `number` is the panel's number on the page, where the cover is 1.
fn flyer_with(contents: [Block], flat: Sheet, number: Int) -> Flyer {
  var card = Flyer(flat.fold)
  card.paper = flat.paper
  card.weight = flat.weight
  for block in contents { card.append(block, number - 1) }
  card
}

fn alone(block: Block, flat: Sheet, number: Int) -> Placed {
  layout.lay_out(flyer_with([block], flat, number))[0]
}

fn texts(placed: Placed) -> List<Text> { placed.art.lines.map(line => line.text) }
fn sizes(placed: Placed) -> List<Int> { placed.art.lines.map(line => line.size) }

test "a day is whole on a gate's narrow door" {
  placed = alone(Block(:hours, body: "Wednesday: 9am–5pm"), letter_gate, 3)
  expect texts(placed) == ["Wednesday", "9am–5pm"]
  expect sizes(placed) == [50, 50]
}

test "a time that won't fit beside its day goes just below it, at full size" {
  placed = alone(deli_hours, letter_gate, 8)
  expect texts(placed) == ["Monday–Friday", "9:00–17:30", "Wednesday", "10:00am–5:30pm"]
  expect sizes(placed) == [50, 50, 50, 50]

  areas = placed.art.lines.map(line => line.area)
  for day in [0, 2] { expect 0 <= areas[day + 1].y - areas[day].bottom() <= 10 }

  // A rule still parts each time from the next day.
  expect areas[1].bottom() < placed.art.bars[1].area.y < areas[2].y
}

test "a long time stays beside a short day" {
  placed = alone(Block(:hours, body: "Sat: 10:00am–5:30pm"), letter_gate, 8)
  expect texts(placed) == ["Sat", "10:00am–5:30pm"] and sizes(placed) == [50, 50]
  expect placed.art.lines[0].area.y == placed.art.lines[1].area.y
}

test "a price goes below a name that would have to shrink beside it" {
  placed = alone(Block(:offer, "Prosciutto", body: "Sliced", detail: "$12.99/lb"), letter_gate, 2)
  expect texts(placed) == ["Prosciutto", "$12.99/lb", "Sliced"] and sizes(placed) == [72, 48, 50]
  expect placed.art.lines[0].area.bottom() < placed.art.bars[1].area.y
}

test "a long price is on one line, inside its tag" {
  (name, price, flat) =
    each(("Cargo bike", "£1,299.99", a4_gate), ("Smoked ham", "$12.99/lb", letter_gate))
  placed = alone(Block(:offer, name, detail: price), flat, 2)
  on_tag = placed.art.lines.filter(line => line.tone == :reversed)
  expect on_tag.map(line => line.text) == [price]
  expect placed.art.bars[1].area.contains(on_tag[0].area)
  expect placed.art.lines.all(line => line.size == if line.text == price { 48 } else { 72 })
}

test "an email address is on one line, inside the margins" {
  placed = alone(Block(:contact, body: "orders@cornerdeli.example"), a4_gate, 8)
  expect texts(placed) == ["orders@cornerdeli.example"]
  expect layout.room_on(a4_gate, 7).contains(placed.area_of(placed.art.lines[0]))
}

test "only the line that needs to shrinks, and no more than it must" {
  body = "Write to orders@cornerdeli.example or {"W".repeat(30)}"
  placed = alone(Block(:note, body: body), a4_gate, 8)
  expect texts(placed)[..3] == ["Write to", "orders@cornerdeli.example", "or"]

  // The panel has room for 583, and at size 48 the address is wider.
  expect sizes(placed) == [50, 47, 50, 50, 50, 50]
}

test "a coupon's code is on one line, inside the dashed border" {
  placed = alone(Block(:coupon, detail: "WELCOMEBACKSUMMER2027"), a4_gate, 4)
  expect texts(placed) == ["WELCOMEBACKSUMMER2027"]
  expect placed.frame.grown(-45).contains(placed.area_of(placed.art.lines[0]))
}

test "a word that's too long even at 7 points is broken at full size, and loses no letter" {
  placed = alone(Block(:note, body: "W".repeat(80)), a4_gate, 2)
  expect texts(placed) == List.filled(7, "W".repeat(11)) + ["WWW"]
  expect placed.art.lines.all(line => layout.room_on(a4_gate, 1).contains(placed.area_of(line)))
}

test "hours that have room keep each day at the left and its time at the right" {
  placed = alone(deli_hours, Sheet { fold: :roll }, 6)
  expect placed.art.lines.map(line => (line.area.x, line.area.y))
    == [(0, 47), (568, 47), (0, 154), (421, 154)]
  expect sizes(placed) == [50, 50, 50, 50]
}

test "Japanese wraps at any letter, and neither shrinks nor moves" {
  note = alone(Block(:note, body: "毎朝焼きたてのパンをご用意しております"), a4_gate, 2)
  expect texts(note) == ["毎朝焼きたてのパンをご", "用意しております"]
  hours = alone(Block(:hours, body: "月曜日から金曜日: 午前九時から午後五時"), a4_gate, 2)
  expect texts(hours) == ["月曜日か", "ら金曜日", "午前九時から午", "後五時"]
  expect note.art.broken_word is none and hours.art.broken_word is none
}

test "but a price in yen is a word, and so is one in Korean" {
  price = each("1,299,999円", "백이십구만구천원")
  expect texts(alone(Block(:offer, detail: price), a4_gate, 2)) == [price]
}

test "a time, a phone number or a price in a Japanese sentence is whole, at full size" {
  a4_roll = Sheet { fold: :roll }
  (kind, flat, number, first, second) = each(
    (Kind.note, a4_roll, 5, "ランチの営業時間は毎日", "11:30〜14:00です"),
    (Kind.contact, a4_roll, 6, "ご予約はお電話でどうぞ", "03-1234-5678まで"),
    (Kind.note, letter_gate, 2, "本日のおすすめ商品は", "1,299円です"),
  )
  placed = alone(Block(kind, body: first + second), flat, number)
  expect texts(placed) == [first, second] and sizes(placed) == [50, 50]
}

test "a full panel whose smaller type leaves every word whole is shrunk evenly" {
  // 33 lines fit at size 49, but there the address would take two.
  body = "x\n".repeat(32) + "orders@cornerdeli.example"
  expect sizes(alone(Block(:contact, body: body), a4_gate, 8)) == List.filled(33, 47)
}

test "a panel that's too full of long words shrinks, warns, and keeps them whole" {
  block = Block(:hours, body: "Monday–Wednesday: 10:00am–12:30pm/1:30pm–5:30pm")
  card = flyer_with(List.filled(20, block), letter_gate, 8)
  expect text_checks.crowded_panels(layout.lay_out(card)) == [7]
  expect_well_set(card)
}

test "a panel warns when an offer's long name has shrunk below 6.8 points" {
  offer = Block(:offer, "Schwarzwaldkirschtortenspezialität", detail: "£1,299.99")
  note = Block(:note, body: "Line\n".repeat(each(50, 49)))
  all = layout.lay_out(flyer_with([offer, note], letter_gate, 2))
  expect all[0].art.lines[0].size < just_under_7_points
  expect text_checks.crowded_panels(all) == [1]
}

test "a coupon takes just the days and times that are behind it, or within 2 mm" {
  week = "Monday–Tuesday: 9:00–17:30\nWednesday: 10:00am–5:30pm\nThursday: 10:00am–8:30pm\nFriday–Saturday: 9:00–19:30"
  var card = flyer_with([Block(:hours, body: week)], letter_gate, 8)
  card.append(Kind.coupon.example(), 5)

  // The cut runs from 848 to 1311. The first day ends at 832, and the last begins at 1303.
  lost = cutting.clashes(letter_gate, layout.lay_out(card))[0].lines.map(line => line.text)
  expect lost == [
    "9:00–17:30", "Wednesday", "10:00am–5:30pm", "Thursday", "10:00am–8:30pm", "Friday–Saturday",
  ]
}

// 7 points is 24.7 tenths of a millimeter.
const just_over_7_points = 25
const just_under_7_points = 24

// The fields that a block prints, in reading order, each with its font.
fn printed_fields(block: Block, headings: Font) -> List<(Text, Font)> {
  title = (block.title, headings)
  match block.kind {
    :headline => [(block.detail, :sans_bold), title, (block.body, :serif_italic)]
    :offer => [title, (block.detail, :sans_bold), (block.body, :sans)]
    :coupon => [title, (block.body, :sans), (block.detail, :sans_bold)]
    :contact | :note => [title, (block.body, :sans)]
    :picture => []
    :hours => {
      var fields: List<(Text, Font)> = [title]
      for line in block.body.lines() {
        (days, times) = line.cut_text(": ")
        fields.append([(days, :sans), (times else "", :sans_bold)])
      }

      fields
    }
  }
}

// What stands around the words of a generated block.
table Writing | filler: Str {
  spaced      | " "
  japanese    | "」です、コーヒー「"
  thai        | "ราคา"
}

fn words_of(text: Str) -> List<Text> {
  var spaced = Text(text)
  for writing in Writing.all {
    for letter in writing.filler.chars { spaced = spaced.replace("{letter}", " ") }
  }

  spaced.words().list().map(word => Text(word))
}

fn expect_whole_words(placed: Placed, headings: Font) {
  printed = texts(placed).join(" ")
  printed_words = words_of(printed)
  var letters = 0, broken = List<Text>()
  for (field, font) in printed_fields(placed.block, headings) {
    letters += field.replace(" ", "").replace("\n", "").size
    for word in words_of(field) {
      if font.width(word, just_over_7_points) <= placed.frame.width {
        expect printed_words.has(word)
      }

      if not printed_words.has(word) { broken.push(word) }
    }
  }

  expect printed.replace(" ", "").size == letters
  expect placed.art.broken_word == broken.first()
}

fn expect_tidy(placed: Placed) {
  // A coupon's dashes reach 2 into its frame.
  inside = placed.frame.grown(if placed.block.kind == :coupon { -3 } else { 0 })
  bounds = Area { ..inside, x: inside.x - placed.frame.x, y: inside.y - placed.frame.y }
  expect placed.art.bars.all(bar => bounds.contains(bar.area))
  for at, line in placed.art.lines {
    expect bounds.contains(line.area)
    expect line.area.width == line.font.width(line.text, line.size)
    expect placed.art.lines[..at].all(other => not other.area.overlaps(line.area))
    if line.tone == :reversed {
      expect placed.art.bars.any(bar => bar.area.contains(line.area))
    } else {
      expect placed.art.bars.all(bar => not bar.area.overlaps(line.area))
    }
  }
}

fn expect_well_set(card: Flyer) {
  all = layout.lay_out(card)
  for placed in all {
    expect_whole_words(placed, card.theme.headings)
    expect_tidy(placed)
    if not text_checks.crowded_panels(all).has(placed.panel) {
      expect placed.art.lines.all(line => line.size >= just_under_7_points)
    }
  }
}

table Spelling | letters: Str {
  day          | "Wednesday"
  time         | "10:00am-5:30pm"
  price        | "$1,299.99"
  address      | "orders@cornerdeli.example"
  wide         | "W"
  narrow       | "il"
}

type Length = Int where 0 <= it <= 70
type Words = List<(Spelling, Length)> where it.size <= 4
type Rows = List<(Words, Words)> where it.size <= 4
data Draft { kind: Kind, writing: Writing, title: Words, rows: Rows, detail: Words }
type Drafts = List<Draft> where it.size <= 8

// Each word begins with a mark of its own, so that a whole one can't stand in for a chopped one.
// Where there are no spaces, a word has to end in a digit or a letter.
fn Draft.spell(self, words: Words, mark: Str) -> Text {
  spelled = List.filled_by(words.size, at => {
    (spelling, length) = words[at]
    "{mark}{at}{spelling.letters.repeat(length).first_bytes(length)}"
  })

  if @writing == :spaced { return spelled.join(" ") }
  spelled.map(word => "{word}0{@writing.filler}").join("")
}

fn Draft.block(self) -> Block {
  var body = ""
  for at, (left, right) in @rows {
    (days, times) = (@spell(left, "l{at}"), @spell(right, "r{at}"))
    body.add(if right.is_empty() { "{days}\n" } else { "{days}: {times}\n" })
  }

  Block(@kind, @spell(@title, "t"), body: body, detail: @spell(@detail, "d"))
}

test "any words on any panel are whole if they could be, and reported if they aren't" (
  flat: Sheet,
  theme: Theme,
  panel: u8,
  drafts: Drafts,
) {
  var card =
    flyer_with(drafts.map(draft => draft.block()), flat, 1 + Int(panel) % flat.fold.panel_count())
  card.theme = theme
  expect_well_set(card)
}

test "so is the longest word that fits at 7 points, in every field and on every sheet" {
  set_time_limit(120s)
  around = each("", "です")
  for flat in sheet.all {
    for number in 1..=3 {
      for font in Font.all {
        var word = ""
        room = layout.room_on(flat, number - 1).width
        for letter in ["W", "i"] {
          while font.width(word + letter, just_over_7_points) <= room { word.add(letter) }
        }

        text = "{around}{word}{around}"
        for kind in Kind.all {
          contents = [
            Block(kind, text, body: "b", detail: "c"),
            Block(kind, "a", body: "{text} : b", detail: "c"),
            Block(kind, "a", body: "b: {text}", detail: "c"),
            Block(kind, "a", body: "b", detail: text),
          ]
          expect_well_set(flyer_with(contents, flat, number))
        }
      }
    }
  }
}

// A layout keeps such a trial, so a block mustn't change just because its neighbor needs room.
test "a trial that chops no word is the same as the real drawing" (
  draft: Draft,
  theme: Theme,
  extra: u8,
  shrinking: u8,
) {
  (width, zoom) = (500 + 5 * Int(extra), 100 - Int(shrinking) % 101)
  trial = designs.draw(draft.block(), width, zoom, theme.headings, makes_room: false)
  drawing = designs.draw(draft.block(), width, zoom, theme.headings)
  expect not drawing.is_chopped
  if not trial.is_chopped { expect trial == drawing }
}
