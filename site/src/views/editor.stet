// The form for the block that's selected.
import icons { Icon }
import uploads
import ../edits
import ../opening
import ../rules/blocks { Kind, Motif }
import ../rules/flyer { Item }
import ../rules/images { PictureSize }
import ../rules/limits
import ../selection
import ../studio
import ./artwork { drawing_of }
import ./picture_intake
import ./text_field { TextField }

// Selects a block and moves the focus to its form, for someone who is using the keys.
pub fn open(id: Int) {
  selection.select(id)
  Window.focus("editor")
}

fn close(id: Int) {
  selection.select(none)
  Window.focus("block-{id}")
}

pub view Editor(item: Item) {
  task show_when_selected { show_on(item.panel) }

  fn show_on(panel: Int) {
    opening.go_to(studio.sheet.fold.panels()[panel].step)
    Window.scroll_into_view("block-{item.id}")
  }

  fn send_to(panel: Int) {
    if edits.move(item.id, panel, studio.draft.items.size) { show_on(panel) }
  }

  <section
    id="editor"
    class="stack"
    tabindex="-1"
    aria-label="Selected block"
    on.keydown.escape={close(item.id)}
  >
    <header class="row">
      <h2>{item.block.kind.label}</h2>
      <button class="ghost small end" on.click={edits.remove(item.id)}>
        <Icon name={icons.trash_2}/>"Remove"
      </button>
      <button class="small" on.click={close(item.id)}>"Done"</button>
    </header>
    if item.block.kind == :picture { <Artwork item={item}/> } else { <Words item={item}/> }
    <label>
      <input
        type="checkbox"
        role="switch"
        checked={item.block.is_kept_at_foot}
        on.change={edits.rewrite(item.id, it => it.is_kept_at_foot = checked)}
      />
      "Keep at the foot"
    </label>
    <label class="inline">
      "Panel"
      <select value={item.panel} on.change={send_to(value)}>
        for number, panel in studio.sheet.fold.panels() key number {
          <option value={number}>"{number + 1}. {panel.name}"</option>
        }
      </select>
    </label>
  </section>
}

// What a block's title, body and detail are called. Some kinds have no detail.
table labels_for(kind: Kind) -> (Str, Str, Str?) {
  :headline         => ("Name", "Tagline", "Line above")
  :offer            => ("Name", "Description", "Price")
  :hours            => ("Heading", "Days and times", none)
  :coupon           => ("Deal", "Conditions", "Code")
  :contact          => ("Heading", "Address and phone", none)
  :note or :picture => ("Heading", "Text", none)
}

view Words(item: Item) {
  (title, body, detail) = labels_for(item.block.kind)

  <TextField
    name="title"
    label={title}
    text={item.block.title}
    limit={limits.title}
    on.enter={edits.rewrite(item.id, it => it.title = value, is_typed: true)}
  />
  <TextField
    name="body"
    label={body}
    text={item.block.body}
    limit={limits.body}
    has_lines={true}
    hint={
      if item.block.kind == :hours {
        "Write each on its own line, as in Sunday: 9–2."
      } else {
        none
      }
    }
    on.enter={edits.rewrite(item.id, it => it.body = value, is_typed: true)}
  />
  if detail is some(name) {
    <TextField
      name="detail"
      label={name}
      text={item.block.detail}
      limit={limits.detail}
      on.enter={edits.rewrite(item.id, it => it.detail = value, is_typed: true)}
    />
  }
  <Essential item={item}/>
}

view Essential(item: Item) {
  <label>
    <input
      type="checkbox"
      role="switch"
      checked={item.block.is_essential}
      on.change={edits.rewrite(item.id, it => it.is_essential = checked)}
    />
    "Essential: warn if a coupon cuts it"
  </label>
}

view Artwork(item: Item) {
  <uploads.FileButton
    accept="image/png,image/jpeg"
    multiple={false}
    on.click={picture_intake.outlast_form(item.id)}
    on.files={picture_intake.choose(value, item.id)}
  >
    <Icon name={icons.image_up}/>"Use my own picture"
  </uploads.FileButton>
  if not item.block.is_drawing() {
    <p class="file-name muted">{item.block.name()}</p>
    <div class="segmented sizes" role="group" aria-label="Size">
      for size in PictureSize.all key size {
        <button
          aria-pressed={size == item.block.size}
          on.click={edits.rewrite(item.id, it => it.size = size)}
        >
          {size.label}
        </button>
      }
    </div>
    <Essential item={item}/>
  }
  <Motifs item={item}/>
}

view Motifs(item: Item) {
  <div class="motifs" role="group" aria-label="Drawing">
    for motif in Motif.all key motif {
      <button
        aria-label={motif.name}
        aria-pressed={item.block.is_drawing() and motif == item.block.motif}
        on.click={edits.rewrite(item.id, it => it.use_drawing(motif))}
      >
        <Icon name={drawing_of(motif)}/>
      </button>
    }
  </div>
}
