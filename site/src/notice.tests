// When the notice of unsaved work shows, what it says, and when the page may say "Mapped".
import test_tabs { css, wait }
import ./full_storage { after_failed_save, clash, no_room }
import ./player { first_dive, open_page }

with test_tabs

test "a notice that's been dismissed comes back only for new trouble" {
  set_time_limit(120s)
  player = first_dive()
  player.tab.set_storage_full(true)
  player.sweep("A1")
  player.tab.click("Dismiss")
  player.sweep("A2")
  expect player.notice() == ""

  // Making room won't help now.
  player.tab.set_storage_full(false)
  open_page("/?dive=1").sweep("C1")
  player.tab.click("Dismiss")
  player.tab.click("Dives")
  player.tab.click("The Long Way, 5 × 5")
  player.sweep("A1")
  expect player.notice() == ""

  player.tab.set_storage_full(true)
  player.sweep("C1")
  expect player.tab.is_visible(no_room)
}

test "the notice says that another tab has changed the dive, and is back at the next change to it" {
  set_time_limit(120s)
  first = after_failed_save()
  open_page("/?dive=1").sweep("E1")
  expect first.notice() == clash
  first.tab.click("Dismiss")
  expect first.notice() == ""
  first.sweep("C1")
  expect first.notice() == clash
  first.tab.reload()
  expect first.slate() == ".~.~~ ..... .~.~. ....~ ~.~.." and first.notice() == ""
}

test "a notice that's been dismissed comes back when a dive that can't be saved is mapped" {
  set_time_limit(120s)
  player = first_dive()
  player.tab.set_storage_full(true)
  player.sweep("A1")
  player.tab.click("Dismiss")
  player.sweep("C1")
  for cells in ["E1 E5 A5", "A2 A3 E3"] { player.sweep(cells) }
  expect player.notice() == ""
  player.tab.click("Fill in the rock")
  expect player.status().starts_with("Mapped") and player.notice() == no_room
}

test "with the notice dismissed, an unsaved map isn't called Mapped, and reopening it tells again" {
  set_time_limit(120s)
  player = first_dive()
  player.tab.set_reduced_motion(true)
  player.tab.set_storage_full(true)
  player.solve_first_dive()
  player.tab.click("Dismiss")
  expect player.status().starts_with("Solved, but not saved") and player.notice() == ""
  player.tab.click("Dives")
  expect player.tab.texts(css(".dive-card small"))[0] == "Dive 1 · Not saved"
  player.tab.click("The Long Way, 5 × 5")
  expect player.notice() == ""
  player.tab.back()
  expect player.status().starts_with("Mapped") and player.notice() == no_room
}

test "a card still says Mapped while a second map is unsaved, since the first is stored" {
  set_time_limit(120s)
  player = first_dive()
  player.tab.set_reduced_motion(true)
  player.solve_first_dive()
  for button in ["Wipe", "Water"] { player.tab.click(button) }
  player.tab.set_storage_full(true)
  player.solve_first_dive()
  expect player.status().starts_with("Mapped") and player.notice() == no_room
  player.tab.click("Dismiss")
  expect player.status().starts_with("Solved, but not saved")
  expect player.cards()[0] == "Dive 1 · Mapped"
}

test "a dive that's mapped and wiped with no room is Not saved, until the next stroke saves that" {
  set_time_limit(120s)
  player = first_dive()
  player.tab.set_reduced_motion(true)
  player.tab.set_storage_full(true)
  player.solve_first_dive()
  for button in ["Wipe", "Water"] { player.tab.click(button) }
  expect player.cards()[0] == "Dive 1 · Mapped"
  player.tab.click("Dismiss")
  expect player.cards()[0] == "Dive 1 · Not saved"

  player.tab.set_storage_full(false)
  player.click("A1")
  player.tab.reload()
  expect player.cards()[0] == "Dive 1 · Mapped" and player.notice() == ""
  expect player.slate() == "~~.~. ..... .~.~. ....~ ~.~.."
}

test "ruling out the last cell brings the notice back, and dismissing that changes only the title" {
  set_time_limit(120s)
  player = first_dive()
  player.tab.set_reduced_motion(true)
  player.flood_first_dive()
  player.right_click("B2 C2 D2 B4 C4 D4")
  player.tab.set_storage_full(true)
  player.tab.click("Suppose")
  player.click("A4")
  player.tab.click("Dismiss")
  expect player.notice() == ""
  player.tab.click("Rule it out")
  words = "Supposing water led to a contradiction, so A4 is settled as rock. All 5 markers are true. The cave has 1 loop, and its farthest water is 6 steps from open air."
  expect player.status() == "Mapped {words}" and player.notice() == no_room
  wait(1s)
  player.tab.click("Dismiss")
  expect player.status() == "Solved, but not saved {words}"
}
