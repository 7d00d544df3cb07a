// The choices that apply to the whole flyer.
import ../edits
import ../rules/paper { Paper, Weight, millimeters }
import ../rules/themes { Theme }
import ../studio

pub view Settings() {
  <section class="stack">
    <h2>"Paper and colors"</h2>
    <label class="inline">
      "Paper size"
      <select value={studio.sheet.paper} on.change={edits.choose_paper(value)}>
        for size in Paper.all key size {
          <option value={size.name}>{size.label}</option>
        }
      </select>
    </label>
    <label class="inline">
      "Thickness"
      <select value={studio.sheet.weight} on.change={edits.choose_weight(value)}>
        for weight in Weight.all key weight {
          <option value={weight.name}>{weight.label}</option>
        }
      </select>
    </label>
    <p class="muted tuck">{describe_tuck()}</p>
    <div class="themes" role="group" aria-label="Colors">
      for theme in Theme.all key theme { <Swatch theme={theme}/> }
    </div>
    <label>
      <input
        type="checkbox"
        role="switch"
        checked={studio.draft.starts_at_top}
        on.change={edits.start_at_top(checked)}
      />
      "Start panels at the top"
    </label>
  </section>
}

fn describe_tuck() -> Text {
  widths = studio.sheet.widths().sorted()
  narrower = "{millimeters(widths[widths.size - 1] - widths[0])} mm narrower than the cover"
  match studio.sheet.fold {
    :half => "Nothing tucks inside this fold, so no panel is narrowed."
    :zigzag => "Nothing tucks inside a zigzag. When it's closed, panel 4 is on the back."
    :roll => "The flap is {narrower}, so that it tucks in flat."
    :gate => "Each door is {narrower}, so that it tucks in flat."
  }
}

view Swatch(theme: Theme) {
  colors = theme.colors(true)

  <button
    class="plain"
    aria-label={theme.label}
    aria-pressed={theme == studio.theme}
    on.click={edits.choose_theme(theme)}
  >
    <span
      class.serif={theme.headings == :serif_bold}
      style.background-color={colors.ground}
      style.color={colors.accent}
    >
      "Aa"
    </span>
    {theme.label}
  </button>
}
