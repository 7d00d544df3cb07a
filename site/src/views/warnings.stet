// What's wrong with the flyer: coupons that cut through essential text or pictures, panels that are
// too full, words that are broken, and pictures that won't print well.
import icons { Icon }
import unicode
import widgets/toasts
import ../edits
import ../pictures
import ../rules/cutting { Clash }
import ../rules/layout { BrokenWord }
import ../rules/picture_checks { FlawedPicture }
import ../studio

const quoted_lines = 3
const quoted_letters = 24

pub live flawed_pictures = picture_checks.flawed_pictures(studio.placed, pictures.missing)

pub live count =
  studio.clashes.size + studio.crowded.size + studio.broken_words.size + @flawed_pictures.size

// This is for the top of the page, since the warnings themselves may be scrolled out of sight.
pub view WarningCount() {
  <span role="status">
    if @count > 0 {
      <button class="danger small" on.click={Window.scroll_into_view("checks")}>
        <Icon name={icons.triangle_alert}/>{@count.with_noun("warning", "warnings")}
      </button>
    }
  </span>
}

pub view Warnings() {
  <section id="checks" class="stack" tabindex="-1">
    <h2>"Before you print"</h2>
    for clash in studio.clashes key (clash.coupon, clash.victim) {
      <div class="finding cut">
        <Icon name={icons.scissors}/>
        <p>{describe_clash(clash)}</p>
        <div class="row">
          <button class="small" on.click={move_to_safety(clash.coupon)}>"Move the coupon"</button>
          <button
            class="small ghost"
            on.click={edits.rewrite(clash.victim, it => it.is_essential = false)}
          >
            "It's not essential"
          </button>
        </div>
      </div>
    }
    for panel in studio.crowded {
      <div class="finding crowded">
        <Icon name={icons.triangle_alert}/><p>{describe_crowding(panel)}</p>
      </div>
    }
    for broken in studio.broken_words {
      <div class="finding broken">
        <Icon name={icons.triangle_alert}/><p>{describe_break(broken)}</p>
      </div>
    }
    for flawed in @flawed_pictures {
      <div class="finding flawed">
        <Icon name={icons.triangle_alert}/><p>{describe_flaw(flawed)}</p>
      </div>
    }
    if studio.clashes.is_empty() {
      <div class="finding clear">
        <Icon name={icons.circle_check}/><p>"No coupon cuts through essential text."</p>
      </div>
    }
  </section>
}

fn move_to_safety(coupon: Int) {
  match edits.move_to_safety(coupon) {
    :moved(spot) => {
      toasts.show("The coupon is now in a safe place on panel {spot.panel + 1}.", kind: :success)
    }
    :nowhere_safe => {
      advice = "Try another fold, or move what's behind it."
      toasts.show("There's no safe place for this coupon. {advice}", kind: :warning, duration: 9s)
    }
    :out_of_date => {}  // She has been told why.
  }
}

pub fn describe_clash(clash: Clash) -> Text {
  coupon = studio.draft.item(clash.coupon) else panic("a clash's coupon is on the flyer")
  victim = studio.draft.item(clash.victim) else panic("a clash's victim is on the flyer")
  harm = "Cutting out “{coupon.block.name()}” cuts into “{victim.block.name()}” on panel "
    + "{victim.panel + 1}"
  if clash.lines.is_empty() { return "{harm}." }

  words = clash.lines[..min(clash.lines.size, quoted_lines)].map(line => line.text).join(" / ")
  quote = if clash.lines.size > quoted_lines { "{words}…" } else { words }
  "{harm}, where it says “{quote}”"
}

pub fn describe_crowding(panel: Int) -> Text {
  "Panel {panel + 1} is so full that its type is hard to read. Move a block off it."
}

pub fn describe_break(broken: BrokenWord) -> Text {
  quote = unicode.truncate(broken.word, quoted_letters)
  "“{broken.block.name()}” on panel {broken.panel + 1} has a word that's too long for one line, "
    + "so it's broken: “{quote}”. Shorten it, or try a fold with wider panels."
}

pub fn describe_flaw(flawed: FlawedPicture) -> Text {
  subject = "“{flawed.name}” on panel {flawed.panel + 1}"
  match flawed.flaw {
    :missing => "{subject} is missing or damaged, so it prints blank. Choose its file again."
    :blurry(figure) => {
      "{subject} prints at {figure.with_noun("pixel", "pixels")} to the inch, so it may look "
        + "blurry. Make it smaller, or use a larger file."
    }
  }
}
