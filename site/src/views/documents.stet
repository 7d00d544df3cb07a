// Starting another flyer, going back to an earlier one, and keeping one in a file.
import browser
import icons { Icon }
import uploads
import widgets/dialog
import widgets/menus
import widgets/toasts
import ../earlier_flyers { NoRoomToKeep }
import ../picture_copies { PictureCopy }
import ../pictures
import ../rules/flyer { Flyer }
import ../rules/flyer_file
import ../rules/picture_files { Refusal }
import ../rules/samples
import ../rules/shelf
import ../studio

// Calls `open`. If there's no room to keep her flyer she's asked, and then it's called again with
// the flyer that she has given up. Another tab may change hers meanwhile, and she's asked afresh.
fn open_or_ask<E>(news: Str, open: fn(Flyer?) fails NoRoomToKeep | E) {
  var given_up: Flyer? = none
  loop {
    await open(given_up) catch NoRoomToKeep(hers) {
      if not await agrees_to_lose_hers() { return }
      given_up = hers.card
      continue
    }

    return toasts.show("{news} Undo brings back the one that you had.")
  }
}

fn agrees_to_lose_hers() -> Bool {
  await dialog.confirm(
    "Go on without keeping your flyer?",
    detail: "The browser has no room to keep it under Earlier flyers, so it would be lost. "
      + "To keep it, cancel and use Save to a file first.",
    accept: "Go on without it",
    is_destructive: true,
  )
}

// The paper stays as it is, since that's what the owner has in her printer.
action start(template: Flyer) {
  queue if running

  var card = studio.with_new_identity(template)
  card.paper = studio.draft.paper
  card.weight = studio.draft.weight
  await open_or_ask("This is a new flyer.", given_up => earlier_flyers.open(card, given_up))
}

action reopen(earlier: Flyer) {
  queue if running

  await open_or_ask("The flyer is open.", given_up => earlier_flyers.open(earlier, given_up))
}

action download() {
  queue if running

  card = studio.draft
  contents = flyer_file.Contents { flyer: card, pictures: await pictures.bytes_of(card.images()) }
  Files.download(File([flyer_file.write(contents)], "flyer.json"))
}

action open_file(file: File) {
  queue if running

  text = (await Files.read_text(file)) else ""
  contents = flyer_file.read(text) else {
    toasts.show("That file isn't a flyer from this page.", kind: :error)
    return
  }

  // One that's damaged is left out, and its block will have a warning.
  var arrivals = List<PictureCopy>()
  for (image, bytes) in contents.pictures {
    arrivals.push((await picture_copies.from_kept(image, bytes)) else continue)
  }

  // The pictures are stored for each try, so that none is left behind while she's being asked.
  card = studio.with_new_identity(contents.flyer)
  await open_or_ask("The flyer is open.", given_up => {
    await pictures.keep(arrivals, () => earlier_flyers.open(card, given_up))
  }) catch Refusal.no_room {
    reason = "the browser has no room to keep its pictures"
    toasts.show("That flyer wasn't opened, because {reason}.", kind: :error, duration: 9s)
  }
}

pub view DocumentButtons() {
  <menus.Menu class="ghost">
    view label() { <Icon name={icons.file_plus}/>"New" }
    <menus.MenuItem on.click={start(Flyer(studio.sheet.fold))}>"Blank flyer"</menus.MenuItem>
    <menus.MenuItem on.click={start(samples.bakery())}>"Bakery sample"</menus.MenuItem>
    <menus.MenuItem on.click={start(samples.florist())}>"Florist sample"</menus.MenuItem>
    <menus.MenuItem on.click={start(samples.bike_shop())}>"Bike shop sample"</menus.MenuItem>
    if not earlier_flyers.entries.is_empty() {
      <menus.Submenu>
        view label() { "Earlier flyers" }
        for at, earlier in earlier_flyers.entries key at {
          <menus.MenuItem on.click={reopen(earlier)}>
            <span class="earlier">{shelf.describe(earlier)}</span>
          </menus.MenuItem>
        }
      </menus.Submenu>
    }
  </menus.Menu>
  <uploads.FileButton
    class="ghost icon"
    aria-label="Open a file"
    data-tip="Open a file"
    accept=".json"
    multiple={false}
    on.files={for file in value { open_file(file) }}
  >
    <Icon name={icons.folder_open}/>
  </uploads.FileButton>
  <button
    class="ghost icon"
    aria-label="Save to a file"
    data-tip="Save to a file"
    on.click={download()}
  >
    <Icon name={icons.download}/>
  </button>
}
