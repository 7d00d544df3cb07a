// The bytes of the owner's own pictures, which are stored in the browser beside the flyer.
import storage
import ./picture_copies { PictureCopy }
import ./rules/images { Image }
import ./rules/picture_files { Refusal }
import ./studio

const folder = "picture/"

var copies = Map<Image, PictureCopy>()

// Those that were looked for, and found to be gone or damaged.
pub var missing = Set<Image>()

live wanted = studio.draft.images()

// Another tab may store one that's missing here.
live other_tabs = storage.watch(folder, on.outside_change: load())

task follow_flyer {
  restart on @wanted

  load()
}

pub fn address_of(image: Image) -> Url? { @copies.get(image)?.address }

// The bytes of each of these that isn't missing.
pub fn bytes_of(images: Set<Image>) -> List<(Image, List<u8>)> {
  var found = List<(Image, List<u8>)>()
  for image in images {
    held = @copies.get(image) else (await read_stored(image)) else continue
    found.push((image, (await Files.read_bytes(held.file)) else continue))
  }

  found
}

fn key_of(image: Image) -> Text { "{folder}{image.digest}" }

fn hold(held: PictureCopy) {
  @copies[held.image] = held
  _ = @missing.swap_remove(held.image)
}

fn read_stored(image: Image) -> PictureCopy? {
  :found(file) = await Storage.get_file(key_of(image)) else return none
  await picture_copies.from_kept(image, try await Files.read_bytes(file))
}

action load() {
  queue if running

  for image in @wanted {
    if @copies.has(image) { continue }
    if await read_stored(image) is some(found) {
      hold(found)
    } else if not @copies.has(image) {
      @missing.add(image)
    }
  }
}

// Stores new pictures, and then makes the change that uses them. If either fails, nothing is kept.
pub fn keep(arrivals: [PictureCopy], use_them: fn() fails Refusal) {
  var added = List<Text>()
  {
    for arrival in arrivals {
      if await read_stored(arrival.image) is not none { continue }
      if not await Storage.set_file(key_of(arrival.image), arrival.file) { fail Refusal.no_room }
      added.push(key_of(arrival.image))
    }

    use_them()
  } catch refusal {
    for key in added { _ = await Storage.set_file(key, none) }
    fail refusal
  }

  for arrival in arrivals { hold(arrival) }
}
