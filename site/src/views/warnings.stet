// What's wrong with the flyer: coupons that cut through essential text or pictures, panels that are
// too full, words that are broken, and pictures that won't print well.
import icons { Icon }
import unicode
import widgets/toasts
import ../edits
import ../pictures
import ../rules/cutting { Clash }
import ../rules/picture_checks { FlawedPicture }
import ../rules/text_checks { BrokenWord }
import ../studio

const quoted_lines = 3
const quoted_letters = 24

pub type Warning = cut(Clash) | crowded(panel: Int) | broken(BrokenWord) | flawed(FlawedPicture)

// This is apart from `all`, so that it isn't worked out again when a picture is found or lost.
pub live clashes = cutting.clashes(studio.sheet, studio.placed)

// The count, the list and the print dialog all show this, in this order.
pub live all: List<Warning> = @clashes.map(it => Warning.cut(it))
  + text_checks.crowded_panels(studio.placed).map(it => Warning.crowded(it))
  + text_checks.broken_words(studio.placed).map(it => Warning.broken(it))
  + picture_checks.flawed_pictures(studio.placed, pictures.missing).map(it => Warning.flawed(it))

pub fn Warning.sentence(self) -> Text {
  match self {
    :cut(clash) => describe_clash(clash)
    :crowded(panel) => describe_crowding(panel)
    :broken(broken) => describe_break(broken)
    :flawed(flawed) => describe_flaw(flawed)
  }
}

// What it's about, by which its row keeps the focus while other warnings come and go.
pub fn Warning.subject(self) -> Text {
  match self {
    :cut(clash) => "coupon {clash.coupon} and block {clash.victim}"
    :crowded(panel) => "panel {panel}"
    :broken(broken) => "a word of block {broken.id}"
    :flawed(flawed) => "the picture of block {flawed.id}"
  }
}

table look_of(warning: Warning) -> (Literal, icons.Drawing) {
  :cut(_)     => ("cut", icons.scissors)
  :crowded(_) => ("crowded", icons.triangle_alert)
  :broken(_)  => ("broken", icons.triangle_alert)
  :flawed(_)  => ("flawed", icons.triangle_alert)
}

// This is for the top of the page, since the warnings themselves may be scrolled out of sight.
pub view WarningCount() {
  <span role="status">
    if not @all.is_empty() {
      <button class="danger small" on.click={Window.scroll_into_view("checks")}>
        <Icon name={icons.triangle_alert}/>{@all.size.with_noun("warning", "warnings")}
      </button>
    }
  </span>
}

pub view Warnings() {
  <section id="checks" class="stack" tabindex="-1">
    <h2>"Before you print"</h2>
    for warning in @all key warning.subject() {
      (kind, drawing) = look_of(warning)
      <div class="finding {kind}">
        <Icon name={drawing}/>
        <p>{warning.sentence()}</p>
        if warning is :cut(clash) { <Remedies clash={clash}/> }
      </div>
    }
    if @clashes.is_empty() {
      <div class="finding clear">
        <Icon name={icons.circle_check}/><p>"No coupon cuts through essential text."</p>
      </div>
    }
  </section>
}

view Remedies(clash: Clash) {
  <div class="row">
    <button class="small" on.click={move_to_safety(clash.coupon)}>"Move the coupon"</button>
    <button
      class="small ghost"
      on.click={edits.rewrite(clash.victim, it => it.is_essential = false)}
    >
      "It's not essential"
    </button>
  </div>
}

fn move_to_safety(coupon: Int) {
  match edits.move_to_safety(coupon) {
    :moved(spot) => {
      toasts.show("The coupon is now in a safe place on panel {spot.panel + 1}.", kind: :success)
    }
    :nowhere_safe => {
      advice = "Try another fold, or move what's behind it."
      toasts.show("There's no safe place for this coupon. {advice}", kind: :warning, duration: 9s)
    }
    :out_of_date => {}  // She has been told why.
  }
}

fn describe_clash(clash: Clash) -> Text {
  coupon = studio.draft.item(clash.coupon) else panic("a clash's coupon is on the flyer")
  victim = studio.draft.item(clash.victim) else panic("a clash's victim is on the flyer")
  harm = "Cutting out “{coupon.block.name()}” cuts into “{victim.block.name()}” on panel "
    + "{victim.panel + 1}"
  if clash.lines.is_empty() { return "{harm}." }

  words = clash.lines[..min(clash.lines.size, quoted_lines)].map(line => line.text).join(" / ")
  quote = if clash.lines.size > quoted_lines { "{words}…" } else { words }
  "{harm}, where it says “{quote}”"
}

fn describe_crowding(panel: Int) -> Text {
  "Panel {panel + 1} is so full that its type is hard to read. Move a block off it."
}

fn describe_break(broken: BrokenWord) -> Text {
  quote = unicode.truncate(broken.word, quoted_letters)
  "“{broken.block.name()}” on panel {broken.panel + 1} has a word that's too long for one line, "
    + "so it's broken: “{quote}”. Shorten it, or try a fold with wider panels."
}

fn describe_flaw(flawed: FlawedPicture) -> Text {
  subject = "“{flawed.name}” on panel {flawed.panel + 1}"
  match flawed.flaw {
    :missing => "{subject} is missing or damaged, so it prints blank. Choose its file again."
    :blurry(figure) => {
      "{subject} prints at {figure.with_noun("pixel", "pixels")} to the inch, so it may look "
        + "blurry. Make it smaller, or use a larger file."
    }
  }
}
