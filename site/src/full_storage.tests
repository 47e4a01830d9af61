// Holding on to work that can't be saved, and saving it once there's room.
import test_tabs { css }
import ./player { Player, first_dive, open_page }
import ./two_tabs { first_theirs, save_unheard, second_theirs }

with test_tabs

pub const no_room = "Your changes couldn't be saved on this device."
pub const clash = "Not saved: another tab has changed this dive, and a reload takes up that slate."

// The first dive, with water at A1 that couldn't be saved. There's room again by now.
pub fn after_failed_save() -> Player {
  player = first_dive()
  player.tab.set_storage_full(true)
  player.sweep("A1")
  expect player.tab.is_visible(no_room)
  player.tab.set_storage_full(false)
  player
}

test "the game goes on if nothing can be saved" {
  player = first_dive()
  player.tab.set_storage_full(true)
  player.solve_first_dive()
  expect player.tab.is_visible("Mapped")
}

test "catching up doesn't lose a slate that couldn't be saved" {
  player = first_dive()
  player.tab.set_storage_full(true)
  player.sweep("A1")
  player.tab.hide()
  save_unheard(player, 1, first_theirs)
  player.tab.show()
  player.sweep("E5")
  expect player.slate() == "~~.~. ..... .~.~. ....~ ~.~.~"
}

test "once there's room, a stroke saves it all, though another tab has saved another dive" {
  set_time_limit(120s)
  (first, second) = (after_failed_save(), open_page("/?dive=2"))
  second.sweep("A1")
  second.sweep("C1")
  first.sweep("E1 E5")
  expect first.notice() == ""
  first.tab.reload()
  second.tab.reload()
  expect first.slate() == "~~.~~ ....~ .~.~~ ....~ ~.~.~"
  expect second.slate() == "~~~.~ ~.... ..~.~ ..~.. .~..."
}

test "another tab's save of the same dive stands, and the other dives are still saved" {
  set_time_limit(120s)
  (first, second) = (after_failed_save(), open_page("/?dive=1"))
  theirs = ".~~~. ..... .~.~. ....~ ~.~.."
  second.sweep("C1")
  first.sweep("E1 E5")
  expect first.notice() == clash
  expect open_page("/?dive=1").slate() == theirs

  first.tab.click("Dives")
  first.tab.click("The Long Way, 5 × 5")
  first.sweep("A1")
  expect open_page("/?dive=2").slate() == "~~..~ ~.... ..~.~ ..~.. .~..."
  expect open_page("/?dive=1").slate() == theirs
  expect first.notice() == clash.replace("this dive", "Daylight Zone")
}

test "a dive that was mapped or wiped while the storage was full is saved by a stroke on another" {
  set_time_limit(120s)
  first = open_page("/?dive=3")
  first.sweep("A1")
  first.tab.set_storage_full(true)
  first.tab.click("Wipe")
  first.tab.click("Dives")
  first.tab.click("Daylight Zone, 5 × 5")
  first.solve_first_dive()
  first.tab.click("Next dive")
  first.tab.set_storage_full(false)
  second = open_page("/?dive=4")
  first.sweep("A1")
  expect first.notice() == ""
  second.tab.click("Dives")
  expect second.tab.texts(css(".dive-card small"))[..3]
    == ["Dive 1 · Mapped", "Dive 2 · Started", "Dive 3 · 5 × 5"]
}

test "a tab with unsaved work keeps a save that it never heard of" {
  set_time_limit(120s)
  player = after_failed_save()
  text = "\{\"slates\":\{\"2\":\"{second_theirs}\"\}\}"
  player.store_logbook(text, is_heard: false)
  player.sweep("E5")
  expect open_page("/?dive=1").slate() == "~~.~. ..... .~.~. ....~ ~.~.~"
  expect open_page("/?dive=2").slate() == second_theirs
}
