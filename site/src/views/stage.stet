// The cutting mat, where the owner picks a fold and sees what comes of it.
import ./flat_sheet { FlatSheet }
import ./fold_picker { FoldPicker }

pub view Stage() {
  <section class="stage" aria-label="Fold and preview">
    <FoldPicker/>
    <div class="preview"><FlatSheet/></div>
  </section>
}
