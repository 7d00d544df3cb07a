// What stays under Earlier flyers, as one flyer takes the place of another.
import codec
import json
import sha256
import test_tabs { BrowserTab, css, open_tab }
import ./helpers {
  all_blocks, blocks_on, choose_new, chosen_colors, drop_picture, findings, messages, open_file,
  saved_in, showing,
}
import ./rules/blocks { Block }
import ./rules/flyer { Flyer }
import ./rules/helpers as rule_helpers { named, png }

with test_tabs

const entry = "[role=menu] [role=menu] [role=menuitem]"

// The names in the list, newest first.
fn listed(tab: BrowserTab) -> List<Text> {
  tab.click("New")
  var names = List<Text>()
  if tab.is_visible("Earlier flyers") {
    tab.click("Earlier flyers")
    names = tab.texts(css(entry)).map(label => Text(label.cut_text(" (").0))
    tab.press("escape")
  }

  tab.press("escape")
  names
}

fn saved_list(tab: BrowserTab) -> List<Flyer> {
  json.decode<List<Flyer>>(tab.stored(:local, "shelf") else panic("no list was saved"))
}

fn open_newest(tab: BrowserTab, name: Str) {
  choose_new(tab, "Earlier flyers")
  at = tab.texts(css(entry)).find_where(label => label.starts_with(name))
    else panic("{name} isn't listed")
  tab.click(css("{entry}:nth-of-type({at + 1})"))
}

// Adds a letter to the name on the cover.
fn type_a_letter(tab: BrowserTab) {
  tab.press_in(css("[data-paper='1'] .block"), "enter")
  tab.press_in("Name", "end")
  tab.press("x")
  tab.click("Done")
}

test "a flyer that a sample replaced can be had back after a reload" {
  tab = open_tab("/")
  tab.press_in("Edit Early Bird Bakery", "enter")
  tab.type("Name", "Rosa's Bread")
  choose_new(tab, "Florist sample")
  tab.reload()
  choose_new(tab, "Earlier flyers")
  tab.click("Rosa's Bread (roll fold, 16 blocks)")
  expect blocks_on(tab, 1) == ["Picture: wheat", "Rosa's Bread"]
}

fn bring_back(tab: BrowserTab, number: Int) {
  choose_new(tab, "Earlier flyers")
  tab.click("Shop {number} (half fold, 1 block)")
}

type Step = blank | sample | file | earlier | undo | reload | other_tab

test "however a flyer is replaced, and whatever comes after, it can be had back" {
  set_time_limit(120s)
  replacing = each(Step.blank, Step.sample, Step.file, Step.earlier)
  steps = [Step.file, replacing, each(Step.undo, Step.reload, Step.other_tab)]
  tab = showing(named("Shop 0"))

  // These are the numbers of the shops whose flyers were on the page when another took their place.
  var replaced = List<Int>()
  for at, step in steps {
    shown = all_blocks(tab).first()?.strip_prefix("Shop ")?.to_int()
    match step {
      :blank => choose_new(tab, "Blank flyer")
      :sample => choose_new(tab, "Bike shop sample")
      :file => open_file(tab, json.encode(named("Shop {at + 1}")))
      :earlier => bring_back(tab, replaced.first() else continue)
      :undo => tab.press("ctrl+z")
      :reload => tab.reload()
      :other_tab => tab.store(:local, "flyer", json.encode(named("Shop {at + 1}")))
    }

    is_replacing = step is :blank | :sample | :file | :earlier
    if is_replacing and shown is some(number) { replaced.push(number) }
  }

  tab.reload()
  for number in replaced {
    bring_back(tab, number)
    expect all_blocks(tab) == ["Shop {number}"]
  }
}

test "going back and forth between two flyers lists each just once" {
  tab = showing(named("Shop 1"))
  open_file(tab, json.encode(named("Shop 2")))
  for number in [1, 2, 1] { bring_back(tab, number) }
  choose_new(tab, "Earlier flyers")
  expect tab.texts(css(entry)) == ["Shop 2 (half fold, 1 block)", "Shop 1 (half fold, 1 block)"]
}

test "looking through the samples adds nothing to the earlier flyers" {
  tab = showing(named("Shop 1"))
  for choice in ["Bakery sample", "Blank flyer", "Florist sample", "Bike shop sample"] {
    choose_new(tab, choice)
  }

  choose_new(tab, "Earlier flyers")
  expect tab.texts(css(entry)) == ["Shop 1 (half fold, 1 block)"]
}

test "going back and forth between two flyers doesn't push out a third, or its picture" {
  set_time_limit(240s)
  tab = showing(named("Christmas"))
  drop_picture(tab, "tree.png", png(1200, 800), 2)
  for name in ["Lunch", "Dinner"] { open_file(tab, json.encode(named(name))) }
  expect listed(tab) == ["Lunch", "Christmas"]

  for visit in 1..=25 {
    open_newest(tab, if visit % 2 == 1 { "Lunch" } else { "Dinner" })
    type_a_letter(tab)
    if visit is 10 | 25 { tab.reload() }
  }

  expect listed(tab).size == 21 and listed(tab).last() == "Christmas"
  open_newest(tab, "Christmas")
  expect all_blocks(tab) == ["Christmas", "tree.png"] and findings(tab) == []
  expect tab.count(css("[data-paper='2'] image")) == 1
}

test "a list of 20 flyers that an older page saved loses just its oldest to another" {
  names = List.filled_by(20, at => "Shop {at}")
  tab = showing(named("Open"), earlier: names.map(name => named(name)))
  choose_new(tab, "Blank flyer")
  expect listed(tab) == ["Open"] + names[..19]
}

type Arrival = blank | sample | its_own_file | from_the_list

test "only a flyer that's opened from the list is the same one, through Undo and reloads" {
  set_time_limit(120s)
  arrival = each(Arrival.all)
  tab = showing(named("Lunch"))
  type_a_letter(tab)
  tab.click("Save to a file")
  choose_new(tab, "Blank flyer")
  for _ in 0..2 { tab.click("Undo") }
  tab.click("Fern")
  match arrival {
    :blank => choose_new(tab, "Blank flyer")
    :sample => choose_new(tab, "Florist sample")
    :its_own_file => open_file(tab, tab.downloads()[0].text())
    :from_the_list => open_newest(tab, "Lunchx")
  }

  tab.reload()
  tab.press_in("Add note", "enter")
  tab.click("Gate fold")
  choose_new(tab, "Blank flyer")
  flyers = saved_list(tab).map(card => card.identity())
  expect flyers.size == 3 and flyers[1] == flyers[2]
  expect (flyers[0] == flyers[1]) == (arrival == :from_the_list)
}

test "each entry that an older page saved is a flyer of its own, and stays so once it's changed" {
  tab = showing(Flyer(:half), earlier: [named("Lunch"), named("Lunch menu")])
  open_newest(tab, "Lunch menu")
  tab.reload()
  type_a_letter(tab)
  choose_new(tab, "Blank flyer")
  expect listed(tab) == ["Lunch menux", "Lunch", "Lunch menu"]
  flyers = saved_list(tab).map(card => card.identity())
  expect flyers[0] == flyers[2] and flyers[0] != flyers[1]
}

test "the bakery that stands in for a missing flyer is another one each time" {
  tab = open_tab("/")
  for name in ["Mine", "Yours"] {
    tab.press_in("Edit Early Bird Bakery", "enter")
    tab.type("Name", name)
    choose_new(tab, "Blank flyer")
    tab.store(:local, "flyer", none)
    tab.reload()
  }

  expect saved_list(tab)[0].identity() != saved_list(tab)[1].identity()
}

test "files that are opened again and again are each listed once" {
  tab = showing(named("Christmas"))
  for name in ["Lunch", "Dinner", "Lunch", "Dinner", "Lunch"] {
    open_file(tab, json.encode(named(name)))
  }

  expect listed(tab) == ["Dinner", "Lunch", "Christmas"]
}

test "a sample takes the paper that she has, and an earlier flyer brings its own" {
  var dinner = named("Dinner"), lunch = named("Lunch")
  (dinner.paper, dinner.weight) = (:legal, :card)
  (lunch.paper, lunch.weight) = (:letter, :brochure)
  tab = showing(dinner, earlier: [lunch])
  choose_new(tab, "Florist sample")
  expect blocks_on(tab, 1).last() == "Petal & Stem"
  expect tab.value("Paper size") == "legal" and tab.value("Thickness") == "card"
  open_newest(tab, "Lunch")
  expect all_blocks(tab) == ["Lunch"]
  expect tab.value("Paper size") == "letter" and tab.value("Thickness") == "brochure"
}

const chromium_quota = 5 * 1024 * 1024
const question = "Go on without keeping your flyer?"

// Fills the storage as another page of the site might, until this many characters are free. Up to
// 200 of those go to keys that a test can't list.
fn leave_room(tab: BrowserTab, free: Int) {
  others = tab.stored_keys(:local).filter(key => key != "filler")
  used = others.sum(key => key.size + (tab.stored(:local, key)?.char_count() else 0))
  tab.store(:local, "filler", "x".repeat(chromium_quota - used - "filler".size - free))
}

type Other = blank | florist | earlier | file

fn open_other(tab: BrowserTab, other: Other) {
  match other {
    :blank => choose_new(tab, "Blank flyer")
    :florist => choose_new(tab, "Florist sample")
    :earlier => open_newest(tab, "Lunch")
    :file => open_file(tab, json.encode(named("Dinner")))
  }
}

// The bakery is renamed "Mine", and Lunch is in the list.
fn with_mine() -> BrowserTab {
  tab = showing(named("Lunch"))
  choose_new(tab, "Bakery sample")
  tab.reload()
  tab.press_in("Edit Early Bird Bakery", "enter")
  tab.type("Name", "Mine")
  tab
}

test "with no room to keep her flyer she's asked first, and saying no changes nothing" {
  set_time_limit(120s)
  tab = with_mine()
  leave_room(tab, 2000)
  saved = ["flyer", "shelf"].map(key => tab.stored(:local, key))
  open_other(tab, each(Other.all))
  expect tab.is_visible(question) and tab.has_text(css("dialog"), "Save to a file")
  expect all_blocks(tab).has("Mine")
  for key in ["ctrl+z", "delete"] { tab.press(key) }
  tab.click("Cancel")
  expect listed(tab) == ["Lunch"] and messages(tab) == [] and tab.value("Name") == "Mine"
  expect not tab.screen().contains("couldn't be saved")
  expect ["flyer", "shelf"].map(key => tab.stored(:local, key)) == saved
  tab.reload()
  expect all_blocks(tab).has("Mine")
}

test "saying no leaves Undo and Redo as they were" {
  set_time_limit(120s)
  tab = with_mine()
  tab.click("Done")
  tab.click("Fern")
  tab.click("Undo")
  leave_room(tab, 2000)
  choose_new(tab, "Blank flyer")
  tab.click("Cancel")
  tab.click("Redo")
  expect blocks_on(tab, 1).last() == "Mine" and chosen_colors(tab) == "Fern"
  for _ in 0..2 { tab.click("Undo") }
  expect blocks_on(tab, 1).last() == "Early Bird Bakery" and chosen_colors(tab) == "Crust"
}

test "saying yes opens the other flyer, and leaves the list as it was" {
  set_time_limit(120s)
  (other, first_block) = each<(Other, Text?)>(
    (Other.blank, none),
    (Other.florist, "Picture: flower"),
    (Other.earlier, "Lunch"),
    (Other.file, "Dinner"),
  )

  tab = with_mine()
  leave_room(tab, 2000)
  open_other(tab, other)
  tab.click("Go on without it")
  expect all_blocks(tab).first() == first_block and listed(tab) == ["Lunch"]
  tab.reload()
  expect all_blocks(tab).first() == first_block and listed(tab) == ["Lunch"]
}

test "nothing is asked if there's room to spare, or only an unchanged sample to lose" {
  set_time_limit(120s)
  tab = with_mine()
  leave_room(tab, 6000)
  choose_new(tab, "Florist sample")
  leave_room(tab, 300)
  choose_new(tab, "Blank flyer")
  expect not tab.is_visible(question) and all_blocks(tab) == [] and listed(tab) == ["Mine", "Lunch"]
}

// The first name on each flyer that a later visit would find.
fn saved_names(tab: BrowserTab) -> List<Text> {
  card = json.decode<Flyer>(saved_in(tab))
  ([card] + saved_list(tab)).filter_map(it => it.items.first()?.block.title)
}

fn with_notes(name: Str, count: Int) -> Flyer {
  var card = named(name)
  for at in 0..count { card.append(Block(:note, "Note"), 1 + at % 3) }
  card
}

test "however little room there is, no saved flyer is lost unless she agrees" {
  set_time_limit(240s)
  (other, note_count) = (each(Other.all), each(0, 6))

  // Lunch is the oldest in a full list, and grows when it's opened, since its blocks get longer
  // ids.
  mine = with_notes("Mine", note_count).numbered_from(1_000_000_000_000)
  others = List.filled_by(19, at => "Shop {at}")
  earlier = others.map(name => named(name)) + [with_notes("Lunch", 3)]
  tab = showing(mine)
  var answers = Set<Bool>()
  for free in [200, 240, 280, 320, 360, 400, 800, 1200, 6000] {
    tab.store(:local, "filler", none)
    tab.store(:local, "flyer", json.encode(mine))
    tab.store(:local, "shelf", json.encode(earlier))
    leave_room(tab, free)
    tab.reload()
    open_other(tab, other)
    is_asked = tab.is_visible(question)
    answers.add(is_asked)
    if is_asked { tab.click("Cancel") }
    expect tab.is_disabled("Undo") == is_asked

    // Lunch may go only as the twenty-first flyer, and not if it's the one that she opened.
    names = saved_names(tab)
    expect (["Mine"] + others).all(name => names.has(name))
    expect names.has("Lunch") or (not is_asked and other != :earlier)
  }

  expect answers.has(false) and (answers.has(true) or note_count == 0)
}

test "a tab whose save has failed doesn't save over a flyer that another tab has started since" {
  set_time_limit(120s)
  tab = showing(named("Mine"), earlier: [named("Lunch")])
  leave_room(tab, 200)
  tab.press_in("Add note", "enter")
  expect tab.screen().contains("couldn't be saved")
  tab.store(:local, "filler", none)
  tab.store(:local, "flyer", json.encode(named("Theirs")))
  if each(true, false) { tab.click("Gate fold") } else { choose_new(tab, "Blank flyer") }
  expect saved_names(tab).has("Theirs")
}

test "her yes is only for the flyer that she was asked about" {
  set_time_limit(120s)
  tab = with_mine()
  leave_room(tab, 300)
  choose_new(tab, "Blank flyer")
  theirs = saved_in(tab).replace("Mine", "Ours")
  tab.store(:local, "flyer", theirs, is_heard: each(true, false))
  tab.click("Go on without it")
  expect tab.is_visible(question) and all_blocks(tab).has("Ours")
  tab.click("Cancel")
  expect tab.stored(:local, "flyer") == theirs
}

test "her flyer is kept after all if room has been made by the time that she says yes" {
  set_time_limit(120s)
  tab = with_mine()
  leave_room(tab, 2000)
  choose_new(tab, "Blank flyer")
  tab.store(:local, "filler", none)
  tab.click("Go on without it")
  tab.reload()
  expect all_blocks(tab) == [] and listed(tab) == ["Mine", "Lunch"]
}

test "she's asked if the browser refuses every save, and Escape is a no" {
  tab = with_mine()
  tab.set_storage_full(true)
  choose_new(tab, "Blank flyer")
  expect tab.is_visible(question)
  tab.press("escape")
  expect all_blocks(tab).has("Mine") and listed(tab) == ["Lunch"]
  tab.set_storage_full(false)
  choose_new(tab, "Blank flyer")
  expect saved_list(tab).map(card => card.items.size) == [16, 1]
}

test "a file's pictures are stored only if she goes on" {
  set_time_limit(120s)
  source = open_tab("/", browser: "laptop")
  drop_picture(source, "tree.png", png(1200, 800), 2)
  source.click("Save to a file")
  key = "picture/{codec.hex(sha256.sha256(png(1200, 800)))}"

  tab = with_mine()
  leave_room(tab, 2000)
  for answer in ["Cancel", "Go on without it"] {
    open_file(tab, source.downloads()[0].text())
    tab.click(answer)
    expect (tab.stored_file(key) is none) == (answer == "Cancel")
  }

  tab.reload()
  expect tab.count(css("[data-paper='2'] image")) == 1
}
