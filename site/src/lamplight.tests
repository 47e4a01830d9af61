import test_tabs { css, wait }
import ./player { Player, board, first_dive }

with test_tabs

// How bright the water is, at a spot in the cell that's clear of the guideline and the markers.
fn light(player: Player, cell: Str) -> Int { player.color(cell, across: 0.3, down: 0.75).b }

fn finish() -> Player {
  player = first_dive()
  player.tab.set_frame_rate(5)
  player.solve_first_dive()
  player
}

test "the lamp starts in the dark at an exit, lights its way as it goes, and leaves the cave lit" {
  set_time_limit(120s)
  player = finish()
  expect player.status()
    == "Mapped All 5 markers are true. The cave has 1 loop, and its farthest water is 6 steps from open air."
  expect light(player, "D1") > 120 and light(player, "B3") < 40

  // At three steps a second, it soon gets round by E3 to D5, and B3 is still to come.
  expect light(player, "E5") < 60
  wait(2s)
  expect light(player, "E5") > 100 and light(player, "B3") < 40
  wait(12s)
  expect player.tab.is_visible("Tour again")
  expect player.slate() == "~~~~~ ~###~ ~~~~~ ####~ ~~~~~"
}

test "the tour can be skipped and run again, and a finished map can't be shaded" {
  player = finish()
  player.tab.click("Skip the tour")
  expect light(player, "B3") > 100
  player.sweep("C3")
  player.tab.press("w")
  player.tab.press("e")
  expect player.status().starts_with("Mapped")
  player.tab.click("Tour again")
  expect light(player, "B3") < 40
}

test "undoing or leaving in the middle of the tour brings a slate back" {
  player = finish()
  wait(1s)
  player.tab.click("Undo")
  wait(1s)
  expect player.slate() == "~~~~~ ~...~ ~~~~~ ....~ ~~~~~"
  player.tab.click("Redo")
  player.tab.click("Next dive")
  wait(1s)
  expect player.slate() == ".~..~ ~.... ..~.~ ..~.. .~..."
  player.tab.back()
  expect player.tab.is_visible("Tour again") and light(player, "B3") > 100
}

test "the tour doesn't start by itself for someone who prefers less motion" {
  player = first_dive()
  player.tab.set_reduced_motion(true)
  player.solve_first_dive()
  expect player.tab.is_visible("Tour again") and light(player, "B3") > 100
}

test "a double click that finishes the map doesn't go on to the next dive" {
  player = first_dive()
  player.flood_first_dive()
  player.tab.double_click("Fill in the rock")
  expect player.status().starts_with("Mapped")
}

test "the guideline runs along shortest swims, and not where two sides meet at equal distances" {
  player = finish()
  player.tab.click("Skip the tour")
  expect player.color("E2", down: 1.0).r > 200 and player.color("E3", down: 1.0).r < 100
}

test "a stroke that only passes through the solution doesn't finish the map" {
  player = first_dive()
  player.sweep("A4")
  player.solve_first_dive()
  player.point_at("A4")
  player.tab.pointer_down()
  expect not player.status().starts_with("Mapped")
  player.point_at("A3")
  player.tab.pointer_up()
  expect player.slate() == "~~~~~ ~###~ #~~~~ ####~ ~~~~~"
}

test "the arrow keys move a frame over the finished cave too" {
  player = finish()
  player.tab.click("Skip the tour")
  for key in ["down", "down", "down"] { player.tab.press_in(board(), key) }
  expect player.tab.texts(css(".readout")) == ["A3: water. It's 5 steps from open air."]
  expect player.framed_cells() == ["A3"]
}
