// The bytes of the owner's own pictures, which are stored in the browser beside the flyer.
import storage
import widgets/toasts
import ./earlier_flyers
import ./picture_copies { PictureCopy }
import ./rules/images { Image }
import ./rules/picture_files { Refusal }
import ./rules/shelf
import ./studio

const folder = "picture/"

// Every picture that this tab has shown, so that Undo never depends on what's stored.
var copies = Map<Image, PictureCopy>()

// Those that were looked for, and found to be gone or damaged.
pub var missing = Set<Image>()

live wanted = studio.draft.images()

// Whether any of the flyer's pictures is neither found nor given up on.
pub live is_loading =
  load.running or @wanted.any(image => not @copies.has(image) and not @missing.has(image))

// Another tab may store one that's missing here.
live other_tabs = storage.watch(folder, on.outside_change: load())

task follow_flyer {
  restart on @wanted

  load()
  store_again()
}

task free_on_each_visit {
  await until not load.running
  for (key, file) in (await Storage.files(folder)) else [] {
    await free_if_unused(key[folder.size..], file)
  }
}

pub fn address_of(image: Image) -> Url? { @copies.get(image)?.address }

// The bytes of each of these that isn't missing.
pub fn bytes_of(images: Set<Image>) -> List<(Image, List<u8>)> {
  var found = List<(Image, List<u8>)>()
  for image in images {
    held = @copies.get(image) else (await read_stored(image)) else continue
    found.push((image, (await Files.read_bytes(held.file)) else continue))
  }

  found
}

fn key_of(digest: Str) -> Text { "{folder}{digest}" }

fn hold(held: PictureCopy) {
  @copies[held.image] = held
  _ = @missing.swap_remove(held.image)
}

fn read_stored(image: Image) -> PictureCopy? {
  :found(file) = await Storage.get_file(key_of(image.digest)) else return none
  await picture_copies.from_kept(image, try await Files.read_bytes(file))
}

action load() {
  queue if running

  for image in @wanted {
    if @copies.has(image) { continue }
    if await read_stored(image) is some(found) {
      hold(found)
    } else if not @copies.has(image) {
      @missing.add(image)
    }
  }
}

// Another tab's visit frees the pictures that only this tab's Undo or Redo could bring back.
action store_again() {
  queue if running

  for image in @wanted {
    held = @copies.get(image) else continue
    if await Storage.get_file(key_of(image.digest)) is not :missing { continue }
    if not await Storage.set_file(key_of(image.digest), held.file) {
      advice = "Save the flyer to a file before you leave."
      toasts.show("The browser has no room to keep a picture. {advice}", kind: :error, duration: 9s)
      return
    }
  }
}

// Saved text that this page can't read might have any picture.
fn may_be_needed(digest: Str) -> Bool {
  studio.read_again()
  earlier_flyers.read_again()
  studio.is_unreadable
    or earlier_flyers.is_unreadable
    or shelf.needs_picture(studio.draft, earlier_flyers.entries, digest)
}

fn free_if_unused(digest: Str, file: File) {
  if may_be_needed(digest) { return }
  _ = await Storage.set_file(key_of(digest), none)

  // A tab may have begun to use it meanwhile.
  if may_be_needed(digest) { _ = await Storage.set_file(key_of(digest), file) }
}

// Stores new pictures, and then makes the change that uses them. If either fails, nothing is kept.
pub fn keep<E>(arrivals: [PictureCopy], use_them: fn() fails E | Refusal) {
  var added = List<PictureCopy>()
  {
    for arrival in arrivals {
      if await read_stored(arrival.image) is not none { continue }
      if not await Storage.set_file(key_of(arrival.image.digest), arrival.file) {
        fail Refusal.no_room
      }

      added.push(arrival)
    }

    use_them()
  } catch refusal {
    for unused in added { await free_if_unused(unused.image.digest, unused.file) }
    fail refusal
  }

  for arrival in arrivals { hold(arrival) }
}
