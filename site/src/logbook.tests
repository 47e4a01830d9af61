import test_tabs { css }
import ./player { Player, first_dive, first_fresh, open_page }
import ./rules/chart { Grade, plan_for }

with test_tabs

type Change = click | key | hint | answer | undo | redo | wipe

// The first dive, with a step to undo and one to redo.
fn under_way() -> Player {
  player = first_dive()
  player.sweep("A1 E1 E5")
  player.sweep("A2 A3 E3")
  player.sweep("B5")
  player.tab.click("Undo")
  player
}

fn make(player: Player, change: Change) {
  match change {
    :click => player.right_click("A4")
    :key => {
      player.point_at("A4")
      player.tab.press("r")
    }
    :hint => for _ in 0..2 { player.tab.press("h") }
    :answer => {
      player.tab.press("a")
      player.sweep("A4")
      player.tab.press("h")
    }
    :undo => player.tab.click("Undo")
    :redo => player.tab.click("Redo")
    :wipe => player.tab.click("Wipe")
  }
}

// Saves a slate as another tab would while this one was frozen, so that it doesn't hear of it.
fn save_unheard(player: Player, dive: Int, slate: Str) {
  own = if dive == 1 { "" } else { "\"1\":\"{player.slate()}\"," }
  text = "\{\"slates\":\{{own}\"{dive}\":\"{slate}\"\}\}"
  player.store_logbook(text, is_heard: false)
}

// What the other tab saves, for dives 1 and 2.
const first_theirs = "~~~~~ ~###~ ~~~~~ ....~ ~.~.."
const second_theirs = "~~~.~ ~.... ..~.~ ..~.. .~..."

test "no change to an old slate is saved over a newer one" {
  set_time_limit(120s)
  player = under_way()
  save_unheard(player, 1, first_theirs)
  make(player, each(Change.all))
  expect player.slate() == first_theirs and player.tab.is_disabled("Undo")
  player.tab.reload()
  expect player.slate() == first_theirs
}

test "every change is kept, with its history, if the other tab was on another dive" {
  set_time_limit(120s)
  change = each(Change.all)
  player = under_way()
  before = player.slate()
  save_unheard(player, 2, second_theirs)
  make(player, change)
  after = player.slate()
  expect after != before and player.tab.is_enabled("Undo")
  player.tab.reload()
  expect player.slate() == after
  expect open_page("/?dive=2").slate() == second_theirs
}

test "a tab catches up as soon as it's shown, so its next stroke counts" {
  player = first_dive()
  player.tab.hide()
  save_unheard(player, 1, first_theirs)
  player.tab.show()
  player.right_click("A4")
  expect player.slate() == "~~~~~ ~###~ ~~~~~ #...~ ~.~.."
}

test "catching up doesn't lose a slate that couldn't be saved" {
  player = first_dive()
  player.tab.set_storage_full(true)
  player.sweep("A1")
  player.tab.hide()
  save_unheard(player, 1, first_theirs)
  player.tab.show()
  player.sweep("E5")
  expect player.slate() == "~~.~. ..... .~.~. ....~ ~.~.~"
}

const notice = "Your changes couldn't be saved on this device."

// The first dive, with water at A1 that couldn't be saved. There's room again by now.
fn after_failed_save() -> Player {
  player = first_dive()
  player.tab.set_storage_full(true)
  player.sweep("A1")
  expect player.tab.is_visible(notice)
  player.tab.set_storage_full(false)
  player
}

test "once there's room, a stroke saves it all, though another tab has saved another dive" {
  set_time_limit(120s)
  (first, second) = (after_failed_save(), open_page("/?dive=2"))
  second.sweep("A1")
  second.sweep("C1")
  first.sweep("E1 E5")
  expect first.notice() == ""
  first.tab.reload()
  second.tab.reload()
  expect first.slate() == "~~.~~ ....~ .~.~~ ....~ ~.~.~"
  expect second.slate() == "~~~.~ ~.... ..~.~ ..~.. .~..."
}

test "another tab's save of the same dive stands, and the other dives are still saved" {
  set_time_limit(120s)
  (first, second) = (after_failed_save(), open_page("/?dive=1"))
  theirs = ".~~~. ..... .~.~. ....~ ~.~.."
  second.sweep("C1")
  first.sweep("E1 E5")
  expect first.notice() == clash
  expect open_page("/?dive=1").slate() == theirs

  first.tab.click("Dives")
  first.tab.click("The Long Way, 5 × 5")
  first.sweep("A1")
  expect open_page("/?dive=2").slate() == "~~..~ ~.... ..~.~ ..~.. .~..."
  expect open_page("/?dive=1").slate() == theirs
  expect first.notice() == clash.replace("this dive", "Daylight Zone")
}

test "a dive that was mapped or wiped while the storage was full is saved by a stroke on another" {
  set_time_limit(120s)
  first = open_page("/?dive=3")
  first.sweep("A1")
  first.tab.set_storage_full(true)
  first.tab.click("Wipe")
  first.tab.click("Dives")
  first.tab.click("Daylight Zone, 5 × 5")
  first.solve_first_dive()
  first.tab.click("Next dive")
  first.tab.set_storage_full(false)
  second = open_page("/?dive=4")
  first.sweep("A1")
  expect first.notice() == ""
  second.tab.click("Dives")
  expect second.tab.texts(css(".dive-card small"))[..3]
    == ["Dive 1 · Mapped", "Dive 2 · Started", "Dive 3 · 5 × 5"]
}

test "a tab with unsaved work keeps a save that it never heard of" {
  set_time_limit(120s)
  player = after_failed_save()
  text = "\{\"slates\":\{\"2\":\"{second_theirs}\"\}\}"
  player.store_logbook(text, is_heard: false)
  player.sweep("E5")
  expect open_page("/?dive=1").slate() == "~~.~. ..... .~.~. ....~ ~.~.~"
  expect open_page("/?dive=2").slate() == second_theirs
}

test "a notice that's been dismissed comes back only for new trouble" {
  set_time_limit(120s)
  player = first_dive()
  player.tab.set_storage_full(true)
  player.sweep("A1")
  player.tab.click("Dismiss")
  player.sweep("A2")
  expect player.notice() == ""

  // Making room won't help now.
  player.tab.set_storage_full(false)
  open_page("/?dive=1").sweep("C1")
  player.tab.click("Dismiss")
  player.tab.click("Dives")
  player.tab.click("The Long Way, 5 × 5")
  player.sweep("A1")
  expect player.notice() == ""

  player.tab.set_storage_full(true)
  player.sweep("C1")
  expect player.tab.is_visible(notice)
}

const clash = "Not saved: another tab has changed this dive, and a reload takes up that slate."

test "the notice says that another tab has changed the dive, and is back at the next change to it" {
  set_time_limit(120s)
  first = after_failed_save()
  open_page("/?dive=1").sweep("E1")
  expect first.notice() == clash
  first.tab.click("Dismiss")
  expect first.notice() == ""
  first.sweep("C1")
  expect first.notice() == clash
  first.tab.reload()
  expect first.slate() == ".~.~~ ..... .~.~. ....~ ~.~.." and first.notice() == ""
}

test "a notice that's been dismissed comes back when a dive that can't be saved is mapped" {
  set_time_limit(120s)
  player = first_dive()
  player.tab.set_storage_full(true)
  player.sweep("A1")
  player.tab.click("Dismiss")
  player.sweep("C1")
  for cells in ["E1 E5 A5", "A2 A3 E3"] { player.sweep(cells) }
  expect player.notice() == ""
  player.tab.click("Fill in the rock")
  expect player.status().starts_with("Mapped") and player.notice() == notice
}

test "with the notice dismissed, an unsaved map isn't called Mapped, and reopening it tells again" {
  set_time_limit(120s)
  player = first_dive()
  player.tab.set_reduced_motion(true)
  player.tab.set_storage_full(true)
  player.solve_first_dive()
  player.tab.click("Dismiss")
  expect player.status().starts_with("Solved, but not saved") and player.notice() == ""
  player.tab.click("Dives")
  expect player.tab.texts(css(".dive-card small"))[0] == "Dive 1 · Not saved"
  player.tab.click("The Long Way, 5 × 5")
  expect player.notice() == ""
  player.tab.back()
  expect player.status().starts_with("Mapped") and player.notice() == notice
}

// There's a slate that's part shaded, one that's full but wrong, one that's mapped, and one that's
// mapped and has been started again. second_go.tests has those that are then full but wrong.
test "the list has every cave with unfinished work, and no other" {
  set_time_limit(120s)
  grade = each(Grade.all)
  var saved = Book {}, expected = List<Text>()
  for seed, (is_full, was_mapped) in [(false, false), (true, false), (true, true), (false, true)] {
    id = DiveId.uncharted(grade, u32(seed))
    last = if is_full { "#" } else { "." }
    saved.slates[id.code()] = "~".repeat(plan_for(grade).grid.size - 1) + last
    if was_mapped { saved.mapped.push(id.code()) }
    if not (is_full and was_mapped) { expected.push(id.title()) }
  }

  // A listed dive has its card, and a code may be from another version of the page.
  saved.slates["1"] = first_theirs
  saved.slates["abyss-7"] = "~."
  tab = open_page("/", logbook: json.encode(saved)).tab
  tab.click("Dives")
  expect tab.texts(css(".dive-card small"))[0] == "Dive 1 · Started"
  expect tab.texts(css(".unfinished button")) == expected
}

test "trial cells are a start, even on a cave that was mapped, but an empty trial isn't" {
  (fresh, full) = (".".repeat(36), "~".repeat(36))
  var saved = Book { mapped: ["cavern-3"] }
  saved.slates["1"] = "~~.~. ..... .~.~. ....~ ~.~../{first_fresh}/0"
  saved.slates["2"] = "/.~..~ ~.... ..~.~ ..~.. .~..."
  saved.slates["cavern-1"] = "~{fresh[1..]}/{fresh}/0"
  saved.slates["cavern-2"] = "/{fresh}"
  saved.slates["cavern-3"] = "{full}/{fresh}/0"
  tab = open_page("/", logbook: json.encode(saved)).tab
  tab.click("Dives")
  expect tab.texts(css(".dive-card small"))[..2] == ["Dive 1 · Started", "Dive 2 · 5 × 5"]
  expect tab.texts(css(".unfinished button")) == ["Cavern 1", "Cavern 3"]
}
