// The block whose form is open.
import ./history
import ./studio

pub var selected_id: Int? = none
pub live selected = studio.draft.items.first_where(item => item.id == @selected_id)

pub fn select(id: Int?) {
  @selected_id = id
  history.end_typing()
}
