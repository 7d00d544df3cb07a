// Takes in the picture files that the owner chooses or drops, and tells her why if one is refused.
import browser
import widgets/toasts
import ../aiming { Aim }
import ../picture_copies
import ../pictures
import ../rules/blocks { OwnPicture }
import ../rules/picture_files { Refusal }
import ../selection
import ../sitting

pub live is_busy = take_in.running

pub fn choose(files: [File], id: Int) {
  outlast_form.stop()
  aim = aiming.aim_at_block(id) else return
  for file in files { take_in(file, aim) }
}

// Another tab can close the form while the browser's file chooser is open. Then its button hears
// nothing, so this takes the file instead.
pub action outlast_form(id: Int) {
  restart if running

  aim = Aim { sitting: sitting.current, target: :block(id) }
  field = document.query_selector("#editor input[type=file]")?.as<HTMLInputElement>() else return
  _ = await field.next_change()
  if selection.selected?.id != id and field.files?.first() is some(file) { take_in(file, aim) }
}

pub fn drop(files: [File], panel: Int) {
  aim = aiming.aim_at_panel(panel) else return
  for file in files { take_in(file, aim) }
}

action take_in(file: File, aim: Aim) {
  queue if running

  file_name = Files.name(file)
  {
    arrival = await picture_copies.from_chosen(file)
    own = OwnPicture { file_name: copy file_name, image: copy arrival.image }
    await pictures.keep([arrival], () => aiming.place(own, aim))
  } catch refusal {
    toasts.show(
      "“{file_name}” wasn't used, because {reason_for(refusal)}.",
      kind: :error,
      duration: 9s,
    )
  }
}

table reason_for(refusal: Refusal) -> Str {
  :not_a_picture   => "it isn't a PNG or JPEG picture"
  :too_many_bytes  => "it's larger than 20 MB"
  :too_many_pixels => "it has more than 50 million pixels"
  :unreadable      => "it's damaged, or the browser can't read it"
  :no_room         => "the browser has no room to keep it"
  :gone            => "the block or panel that you chose has gone"
}
