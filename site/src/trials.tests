// Beginning a trial, shading in it, and keeping or dropping it.
import test_tabs { css }
import ./full_storage { clash }
import ./player { Player, first_dive, first_fresh, open_page, shade_of }

with test_tabs

// The first dive, with water settled at C1, rock supposed at A1, and rock on trial at E1.
fn under_way() -> Player {
  player = first_dive()
  player.sweep("C1")
  player.tab.click("Suppose")
  player.tab.click("Rock")
  player.sweep("A1 E1")
  player
}

const before_trial = ".~~~. ..... .~.~. ....~ ~.~.."
const during_trial = "#~~~# ..... .~.~. ....~ ~.~.."

fn is_under_way(player: Player) -> Bool {
  player.slate() == during_trial and player.status().starts_with("Supposing that A1 is rock")
}

fn has_no_trial(player: Player, slate: Str) -> Bool {
  player.slate() == slate and player.buttons() == ["Hint", "Ask", "Suppose"]
}

test "strokes pass over settled cells and the supposition, and a second tab can drop the trial" {
  set_time_limit(120s)
  first = under_way()
  expect is_under_way(first)
  first.sweep("A1")
  first.sweep("C1")
  expect is_under_way(first)
  first.sweep("E1")
  expect first.slate() == "#~~~. ..... .~.~. ....~ ~.~.."

  second = first_dive()
  expect second.slate() == first.slate() and second.status() == first.status()
  second.tab.click("Drop")
  expect has_no_trial(first, before_trial) and has_no_trial(second, before_trial)
}

test "the keys pass over them too, and the line under the slate says which cells are on trial" {
  player = under_way()
  lines = ["A1", "C1", "E1", "E2"].map(cell => {
    player.point_at(cell)
    for key in ["r", "e", "w"] { player.tab.press(key) }
    player.readout()
  })

  expect lines == [
    "A1: rock, on trial.",
    "C1: water. So far it's 1 step from open air.",
    "E1: water, on trial. So far it's 1 step from open air.",
    "E2: water, on trial. So far it's 2 steps from open air.",
  ]

  player.tab.click("Count steps for me")
  player.point_at("E2")
  expect player.readout() == "E2: water, on trial."
}

test "trial cells are loose tiles, and the supposition has a ring, until they're kept" {
  set_time_limit(120s)
  (dive, width, height) = each((1, 1280, 800), (12, 568, 320))
  player = open_page("/?dive={dive}")
  player.tab.resize(width, height, pixel_ratio: 2.0)
  player.tab.click("Warn me of contradictions")
  player.sweep("C1")
  player.right_click("C2")
  player.tab.press("s")
  player.sweep("E1 E2")
  player.right_click("D2")
  player.tab.hover("Keep")
  (shades, side) = (player.slate(), player.side())
  expect shades[2..5] == "~~~" and shades[side + 3..side + 6] == "##~"
  expect player.loose_cells() == "E1 D2 E2" and player.ringed_cells() == "E1"
  player.tab.click("Keep")
  expect player.slate() == shades and player.loose_cells() == "" and player.ringed_cells() == ""
}

test "steps are counted through trial cells" {
  player = first_dive()
  player.tab.click("Suppose")
  player.sweep("E1 E3")
  expect player.writing_span("E3") > 0
  player.tab.click("Count steps for me")
  expect player.writing_span("E3") == 0
}

test "a trial closes the hint, and has no other, nor a second trial" {
  player = first_dive()
  player.tab.click("Hint")
  if each(false, true) { player.tab.press("s") } else { player.tab.click("Suppose") }
  expect player.status().starts_with("What if…")
    and player.buttons() == ["Keep", "Drop", "Rule it out"]
  player.sweep("A1")
  for key in ["h", "h", "s"] { player.tab.press(key) }
  expect player.status()
    == "Supposing that A1 is water Shade what follows from it, and see where that leads."
  player.tab.press("d")
  expect has_no_trial(player, first_fresh)
}

test "a full slate can't begin a trial" {
  player = first_dive()
  player.sweep("A4")
  player.solve_first_dive()
  player.tab.press("s")
  expect player.tab.is_disabled("Suppose") and player.status().starts_with("That can't be right")
}

test "the supposition is named beside a warning, which obeys its switch" {
  player = under_way()
  player.sweep("B5")
  expect player.status()
    == "Supposing that A1 is rock That can't be right. As the slate stands, the arrow at A5 points into rock."
  player.tab.click("Warn me of contradictions")
  expect player.status().starts_with("Supposing that A1 is rock Shade what follows")
}

test "beginning, each stroke, and each way of ending are one step for Undo and Redo" {
  set_time_limit(120s)
  (ending, after) = each(("Keep", during_trial), ("Drop", before_trial), ("Wipe", first_fresh))
  player = under_way()
  player.tab.click(ending)
  expect has_no_trial(player, after)
  player.tab.click("Undo")
  expect is_under_way(player)
  player.tab.click("Undo")
  expect player.slate() == before_trial and player.status().starts_with("What if…")
  player.tab.click("Undo")
  expect has_no_trial(player, before_trial)
  for _ in 0..3 { player.tab.click("Redo") }
  expect has_no_trial(player, after) and player.tab.is_disabled("Redo")
}

test "a trial that has no cells yet is saved, and can be wiped" {
  player = first_dive()
  player.tab.click("Suppose")
  player.tab.reload()
  expect player.status().starts_with("What if…")
  player.tab.click("Wipe")
  expect has_no_trial(player, first_fresh) and player.tab.is_disabled("Wipe")
}

test "a trial that's ended in the middle of a stroke takes that stroke with it" {
  player = under_way()
  player.point_at("A2")
  player.tab.pointer_down()
  player.tab.press("d")
  player.point_at("C2")
  player.tab.pointer_up()
  expect has_no_trial(player, before_trial)
}

// The shades at the middles of A1 and B2, in the first dive's preview.
fn preview(player: Player) -> Text {
  canvas = css(".listed li:first-child canvas")
  width = player.tab.bounding_box(canvas).width
  [0.17, 0.37]
    .map(share => shade_of(player.tab.color_at(canvas, width * share, width * share)))
    .join("")
}

test "a trial that completes the map isn't mapped or toured until it's kept" {
  set_time_limit(120s)
  player = first_dive()
  player.tab.set_frame_rate(5)
  player.tab.click("Suppose")
  player.flood_first_dive()
  player.tab.click("Fill in the rock")
  complete = "Supposing that A1 is water This trial completes the map. Keep it to see the cave."
  expect player.status() == complete and not player.tab.is_visible("Skip the tour")
  player.tab.click("Dives")
  expect player.tab.is_visible("Daylight Zone, Started") and preview(player) == ".."

  player.tab.reload()
  expect player.status() == complete and player.slate() == "~~~~~ ~###~ ~~~~~ ####~ ~~~~~"
  player.tab.press("k")
  expect player.status().starts_with("Mapped") and player.tab.is_visible("Skip the tour")
  player.tab.click("Dives")
  expect player.tab.is_visible("Daylight Zone, Mapped") and preview(player) == "~#"
}

test "a trial comes back after a visit to another dive, and waits for room with its slate" {
  set_time_limit(120s)
  player = first_dive()
  player.tab.set_storage_full(true)
  player.sweep("C1")
  player.tab.click("Suppose")
  player.tab.click("Rock")
  player.sweep("A1 E1")
  player.tab.click("Dives")
  player.tab.click("Even Split, 5 × 5")
  expect player.buttons() == ["Hint", "Ask", "Suppose"]
  player.tab.set_storage_full(false)
  player.tab.back()
  expect is_under_way(player)
  player.tab.reload()
  expect is_under_way(player)
}

// Keeping a trial changes no shade, but it's a change to the dive all the same.
test "another tab's Keep stands against an unsaved Drop" {
  set_time_limit(120s)
  (first, second) = (under_way(), first_dive())
  first.tab.set_storage_full(true)
  first.tab.click("Drop")
  first.tab.set_storage_full(false)
  second.tab.click("Keep")
  first.sweep("A2")
  expect first.notice() == clash
  first.tab.reload()
  expect has_no_trial(first, during_trial)
}
