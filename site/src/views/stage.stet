// The cutting mat, where the owner picks a fold and sees what comes of it.
import widgets/tabs
import ../opening
import ../studio
import ./flat_sheet { FlatSheet }
import ./fold_picker { FoldPicker }
import ./model { Model }

table Preview | label: Str {
  folded      | "Folded"
  flat        | "Flat sheet"
}

pub view Stage() {
  var preview = Preview.folded
  live fold = studio.sheet.fold

  task show_each_fold {
    restart on @fold

    opening.play()
  }

  <section class="stage" aria-label="Fold and preview">
    <FoldPicker/>
    <tabs.Tabs
      id="preview"
      aria-label="Preview"
      items={Preview.all}
      selected={@preview}
      on.select={@preview = value}
    >
      view label(tab) { {tab.label} }
    </tabs.Tabs>
    <tabs.Panel id="preview" class="preview {@preview.name}">
      match @preview {
        :folded => <Model/>
        :flat => <FlatSheet/>
      }
    </tabs.Panel>
  </section>
}
