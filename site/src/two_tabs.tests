// Sharing slates between tabs while there's room, even with a tab that has missed a save.
import test_tabs { wait }
import ./player { Player, first_dive, first_fresh, open_page }

with test_tabs

test "two tabs share a dive, and neither can undo the other's work" {
  (first, second) = (first_dive(), first_dive())
  first.sweep("A1")
  second.sweep("A2")
  expect first.slate() == "~~.~. ~.... .~.~. ....~ ~.~.."
  expect first.tab.is_disabled("Undo") and second.tab.is_enabled("Undo")
}

test "a hidden tab takes up each change, so its history goes even if the slate is put back" {
  (first, second) = (first_dive(), first_dive())
  first.sweep("A1")
  first.tab.hide()
  second.click("A2 A2")
  first.tab.show()
  expect first.slate() == "~~.~. ..... .~.~. ....~ ~.~.." and first.tab.is_disabled("Undo")
}

test "a hint goes when another tab changes the slate, or another dive is opened" {
  (first, second) = (first_dive(), first_dive())
  first.tab.click("Hint")
  expect first.status().starts_with("C1 must be water")
  second.sweep("C1")
  expect first.status().starts_with("Each arrow points")

  wait(1s)  // Any sooner, and this would be the second half of a double click.
  first.tab.click("Hint")
  expect first.status().contains("must be")
  first.tab.click("Dives")
  first.tab.click("Even Split, 5 × 5")
  expect first.status().starts_with("A single arrow is strictly")
}

test "another tab's work on another dive leaves this one's history alone" {
  (first, second) = (first_dive(), open_page("/?dive=2"))
  first.sweep("A1")
  second.sweep("C1")
  first.tab.click("Undo")
  first.tab.reload()
  second.tab.reload()
  expect first.slate() == first_fresh and second.slate().starts_with(".~~.~")
}

test "a tab that was frozen doesn't save its old slate over another tab's work" {
  player = first_dive()
  book = `{"slates":{"1":"~~~~~~...~.~.~.....~~.~.."}}`
  player.store_logbook(book, is_heard: false)
  player.right_click("A4")
  player.tab.reload()
  expect player.slate().starts_with("~~~~~ ~...~")
}

test "a tab that was frozen keeps its stroke, if the other tab was on another dive" {
  player = first_dive()
  book = `{"slates":{"2":"~~~.~~......~.~..~...~..."}}`
  player.store_logbook(book, is_heard: false)
  player.sweep("A1")
  expect player.slate() == "~~.~. ..... .~.~. ....~ ~.~.." and player.tab.is_enabled("Undo")
}

type Change = click | key | hint | answer | undo | redo | wipe

// The first dive, with a step to undo and one to redo.
fn under_way() -> Player {
  player = first_dive()
  player.sweep("A1 E1 E5")
  player.sweep("A2 A3 E3")
  player.sweep("B5")
  player.tab.click("Undo")
  player
}

fn make(player: Player, change: Change) {
  match change {
    :click => player.right_click("A4")
    :key => {
      player.point_at("A4")
      player.tab.press("r")
    }
    :hint => for _ in 0..2 { player.tab.press("h") }
    :answer => {
      player.tab.press("a")
      player.sweep("A4")
      player.tab.press("h")
    }
    :undo => player.tab.click("Undo")
    :redo => player.tab.click("Redo")
    :wipe => player.tab.click("Wipe")
  }
}

// Saves a slate as another tab would while this one was frozen, so that it doesn't hear of it.
pub fn save_unheard(player: Player, dive: Int, slate: Str) {
  own = if dive == 1 { "" } else { "\"1\":\"{player.slate()}\"," }
  text = "\{\"slates\":\{{own}\"{dive}\":\"{slate}\"\}\}"
  player.store_logbook(text, is_heard: false)
}

// What the other tab saves, for dives 1 and 2.
pub const first_theirs = "~~~~~ ~###~ ~~~~~ ....~ ~.~.."
pub const second_theirs = "~~~.~ ~.... ..~.~ ..~.. .~..."

test "no change to an old slate is saved over a newer one" {
  set_time_limit(120s)
  player = under_way()
  save_unheard(player, 1, first_theirs)
  make(player, each(Change.all))
  expect player.slate() == first_theirs and player.tab.is_disabled("Undo")
  player.tab.reload()
  expect player.slate() == first_theirs
}

test "every change is kept, with its history, if the other tab was on another dive" {
  set_time_limit(120s)
  change = each(Change.all)
  player = under_way()
  before = player.slate()
  save_unheard(player, 2, second_theirs)
  make(player, change)
  after = player.slate()
  expect after != before and player.tab.is_enabled("Undo")
  player.tab.reload()
  expect player.slate() == after
  expect open_page("/?dive=2").slate() == second_theirs
}

test "a tab catches up as soon as it's shown, so its next stroke counts" {
  player = first_dive()
  player.tab.hide()
  save_unheard(player, 1, first_theirs)
  player.tab.show()
  player.right_click("A4")
  expect player.slate() == "~~~~~ ~###~ ~~~~~ #...~ ~.~.."
}
