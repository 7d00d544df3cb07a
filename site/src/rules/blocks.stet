// The things that an owner puts on a flyer.
import json { Json }
import ./images { Image, PictureSize }

// `is_essential` is how a new block of this kind starts out, and the owner can change it.
pub table Kind | label: Str | is_essential: Bool {
  headline     | "Headline" | true
  offer        | "Offer"    | true
  hours        | "Hours"    | true
  coupon       | "Coupon"   | true
  contact      | "Contact"  | true
  note         | "Note"     | false
  picture      | "Picture"  | false
}

pub type Motif =
  | wheat
  | croissant
  | coffee
  | cake
  | pizza
  | carrot
  | flower
  | sprout
  | bike
  | wrench
  | scissors
  | shirt
  | book
  | paw
  | gift
  | shop

pub data OwnPicture { file_name: Text, image: Image }

// `detail` is a short extra, such as an offer's price or a coupon's code. A picture shows the
// owner's `own` at its `size`, or else its `motif`. If a block is essential, its words or her
// picture mustn't be lost when a coupon is cut out.
pub data Block {
  kind: Kind,
  title: Text = "",
  body: Text = "",
  detail: Text = "",
  motif: Motif = :shop,
  own: OwnPicture? = none,
  size: PictureSize = :large,
  is_essential: Bool,
  is_kept_at_foot: Bool = false,
}

Kind is Json
Motif is Json
OwnPicture is Json
Block is Json

pub fn Block.new(kind: Kind, title: Str = "", body: Str = "", detail: Str = "") -> Block {
  Block { kind, title, body, detail, is_essential: kind.is_essential }
}

pub fn picture(motif: Motif) -> Block { Block { ..Block(:picture), motif } }

// Her own picture, if that's what this block shows.
pub fn Block.image(self) -> Image? {
  if @kind == :picture { @own?.image } else { none }
}

pub fn Block.is_drawing(self) -> Bool { @kind == :picture and @own is none }

// A picture that takes the place of another of hers keeps its settings.
pub fn Block.use_own(edit self, own: OwnPicture) {
  claim @is_kept_at_foot == old @is_kept_at_foot

  if @own is none { @is_essential = true }
  @own = own
}

pub fn Block.use_drawing(edit self, motif: Motif) {
  claim @is_kept_at_foot == old @is_kept_at_foot

  self = Block { ..self, motif, own: none, size: :large, is_essential: false }
}

pub fn own_picture(own: OwnPicture) -> Block {
  var block = Block(:picture)
  block.use_own(own)
  block
}

// What the page calls this block.
pub fn Block.name(self) -> Text {
  if @kind == :picture { return @own?.file_name else "Picture: {@motif.name}" }
  if @title.is_blank() { @kind.label } else { @title.trim() }
}

// A new block has words in it already, to show what goes where.
pub fn Kind.example(self) -> Block {
  match self {
    :headline => Block(self, "Your shop", body: "Say what you're known for")
    :offer => Block(self, "New offer", body: "Say what makes it good.", detail: "$5")
    :hours => Block(self, "Opening hours", body: "Mon–Fri: 9am–5pm\nSaturday: 10am–2pm")
    :coupon => Block(self, "10% off", body: "your next visit", detail: "HELLO10")
    :contact => Block(self, "Find us", body: "1 Main Street\n555-0100")
    :note => Block(self, "About us", body: "Tell your story in a sentence or two.")
    :picture => picture(:shop)
  }
}

expect Block(:offer, " Two for one ").name() == "Two for one"
expect Block(:coupon, "  ").name() == "Coupon"
expect picture(:bike).name() == "Picture: bike"
