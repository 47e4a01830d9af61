// Listing an uncharted cave that's been mapped, and then started again.
import random
import test_tabs { wait }
import ./player { Player, open_page }

with test_tabs

fn solve(player: Player) {
  player.tab.set_reduced_motion(true)
  while not player.status().starts_with("Mapped") { player.tab.press("h") }
}

// Shades every unshaded cell of a fresh slate as water, which is wrong.
fn flood(player: Player) { player.sweep("A1 F1 F2 A2 A3 F3 F4 A4 A5 F5 F6 A6") }

test "a second go is listed while it's full but wrong, and not once it's solved" {
  set_time_limit(120s)
  player = open_page("/?dive=cavern-1")
  solve(player)
  player.tab.click("Wipe")
  flood(player)
  player.tab.visit("/?dive=1")
  player.tab.reload()
  expect player.started_caves() == ["Cavern 1"]

  player.tab.click("Dives")
  player.tab.click("Cavern 1")
  wait(1s)
  expect player.slate().replace(" ", "") == "~".repeat(36)
  expect player.status().starts_with("That can't be right")
  solve(player)
  expect player.started_caves().is_empty()
}

type Step = solve | wipe | flood | fill | one_cell | undo | redo | suppose | keep | drop | reload

fn take_step(player: Player, step: Step) {
  tab = player.tab
  match step {
    :solve => {
      tab.press("k")
      solve(player)
    }
    :wipe => if tab.is_enabled("Wipe") { tab.click("Wipe") }
    :flood => flood(player)
    :fill => {
      take_step(player, :wipe)
      flood(player)
    }
    :one_cell => player.right_click("A1")
    :undo => tab.press("ctrl+z")
    :redo => tab.press("ctrl+shift+z")
    :suppose => tab.press("s")
    :keep => tab.press("k")
    :drop => tab.press("d")
    :reload => {
      tab.reload()
      wait(1s)
    }
  }
}

test "whatever is done, every tab lists a cave just while it has shaded cells and isn't solved" {
  set_time_limit(180s)
  var rng = random.new(each(1..=3))
  (other, player) = (open_page("/?dive=1"), open_page("/?dive=cavern-1"))
  fresh = player.slate()
  solve(player)
  for _ in 0..25 {
    take_step(player, Step.all[rng.below(Step.all.size)])
    is_unfinished = player.slate() != fresh and not player.status().starts_with("Mapped")
    for each in [player, other] { expect each.started_caves().has("Cavern 1") == is_unfinished }
  }
}

// Saves the flooded slate as the page did before it noted which full slates are wrong.
fn save_as_of_old(player: Player, is_heard: Bool = true) {
  book = "\{\"slates\":\{\"cavern-1\":\"{"~".repeat(36)}\"\},\"mapped\":[\"cavern-1\"]\}"
  player.store_logbook(book, is_heard: is_heard)
}

test "a full second go that an older page saved is listed once it has been opened" {
  other = open_page("/?dive=1")
  save_as_of_old(other)
  expect open_page("/?dive=cavern-1").status().starts_with("That can't be right")
  expect other.started_caves() == ["Cavern 1"]
}

test "it's listed too if the tab that opens it had missed that save" {
  player = open_page("/?dive=cavern-1")
  player.tab.click("Dives")
  player.tab.click("Even Split, 5 × 5")
  save_as_of_old(player, is_heard: false)
  player.tab.back()
  wait(1s)
  expect player.status().starts_with("That can't be right")
  expect player.started_caves() == ["Cavern 1"]
}

test "opening such a slate is no change to it, so it never clashes with another tab's work" {
  set_time_limit(120s)
  other = open_page("/?dive=1")
  save_as_of_old(other)
  other.tab.set_storage_full(true)
  (first, second) = (open_page("/?dive=cavern-1"), open_page("/?dive=cavern-1"))
  expect first.started_caves() == ["Cavern 1"]
  second.sweep("A1")
  other.tab.set_storage_full(false)

  // This saves what the first has found out, while the second's stroke is still waiting.
  first.tab.click("Count steps for me")
  expect other.started_caves() == ["Cavern 1"]
  second.sweep("B1")
  expect first.slate().starts_with("..~~~~") and first.notice() == "" and second.notice() == ""
}
