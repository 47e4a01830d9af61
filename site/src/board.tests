import test_tabs
import ./player { Player, board, first_dive, first_fresh, open_page }

with test_tabs

test "a new slate has water only at its exits and markers" {
  player = first_dive()
  expect player.slate() == first_fresh
  expect player.tab.is_disabled("Undo") and player.tab.is_disabled("Wipe")
}

test "a click shades a cell, and a second click rubs it out" {
  player = first_dive()
  player.sweep("A2")
  expect player.slate() == ".~.~. ~.... .~.~. ....~ ~.~.."
  player.sweep("A2")
  expect player.slate() == first_fresh
}

test "the right button shades with the other pencil" {
  player = first_dive()
  player.right_click("A2")
  player.tab.click("Rock")
  player.right_click("B2")
  player.sweep("C2")
  expect player.slate() == ".~.~. #~#.. .~.~. ....~ ~.~.."
}

fn click_with(player: Player, key: Str, cell: Str) {
  player.tab.key_down(key)
  player.click(cell)
  player.tab.key_up(key)
}

// These tests have no middle button, so that's left to test/middle_button.mjs.
test "Shift or Ctrl shades with the other pencil, and X swaps the two" {
  player = first_dive()
  click_with(player, "shift", "B2")
  click_with(player, "ctrl", "C2")
  expect player.slate() == ".~.~. .##.. .~.~. ....~ ~.~.."
  player.tab.press("x")
  player.click("D2")
  click_with(player, "shift", "A1")
  expect player.slate() == "~~.~. .###. .~.~. ....~ ~.~.."
}

test "a quick sweep misses no cell, spares the markers, and is undone as one step" {
  player = first_dive()
  player.tab.click("Rock")
  player.sweep("A3 E3")
  expect player.slate() == ".~.~. ..... #~#~# ....~ ~.~.."
  player.tab.click("Undo")
  expect player.slate() == first_fresh and player.tab.is_disabled("Undo")
  player.tab.click("Redo")
  expect player.slate() == ".~.~. ..... #~#~# ....~ ~.~.."
}

test "a click on a marker or the margin changes nothing, and leaves nothing to undo" {
  player = first_dive()
  player.right_click("B1")
  player.tab.point_at(board(), 10.0, 200.0)
  player.tab.pointer_down()
  player.tab.pointer_up()
  expect player.slate() == first_fresh and player.tab.is_disabled("Undo")
}

test "a stroke that's let go outside the slate ends there" {
  player = first_dive()
  player.point_at("E2")
  player.tab.pointer_down()
  (_, y) = player.pixel("E2")
  player.tab.point_at(board(), 900.0, y)
  player.tab.pointer_up()
  player.point_at("A2")
  expect player.slate() == ".~.~. ....~ .~.~. ....~ ~.~.."
}

fn touch(player: Player, cell: Str, finger: Int) {
  (x, y) = player.pixel(cell)
  player.tab.finger_down(board(), x, y, finger: finger)
}

test "a touch that's interrupted is taken back" {
  player = first_dive()
  touch(player, "A2", 1)
  expect player.slate() != first_fresh
  player.tab.cancel_touch()
  expect player.slate() == first_fresh and player.tab.is_disabled("Undo")
}

test "a second finger neither shades nor ends the first one's stroke" {
  player = first_dive()
  touch(player, "A2", 1)
  touch(player, "A4", 2)
  player.tab.finger_up(finger: 2)
  (x, y) = player.pixel("B2")
  player.tab.finger_move(board(), x, y)
  player.tab.finger_up()
  expect player.slate() == ".~.~. ~~... .~.~. ....~ ~.~.."
}

test "a wipe can be undone" {
  player = first_dive()
  player.sweep("A2 B2")
  player.tab.click("Wipe")
  expect player.slate() == first_fresh
  player.tab.click("Undo")
  expect player.slate() == ".~.~. ~~... .~.~. ....~ ~.~.."
}

test "a marker turns from amber to white while it's true" {
  player = first_dive()
  expect player.color("B1", across: 0.8).b < 100
  player.sweep("C1")
  expect player.color("B1", across: 0.8).b > 200
  expect player.color("A5", across: 0.8).b < 100
}

test "each arrow is drawn the way that it points" {
  player = first_dive()
  sides = [(0.5, 0.2), (0.8, 0.5), (0.5, 0.8), (0.2, 0.5)]
  for (cell, expected) in [("B1", ".>.."), ("B3", ".>.<"), ("E4", "..v.")] {
    var seen = ""
    for i, (across, down) in sides {
      seen.add(
        if player.color(cell, across: across, down: down).r > 200 { "^>v<"[i..i + 1] } else { "." }
      )
    }

    expect seen == expected
  }
}

test "the slate can be shaded from the keyboard, and each cell is read out" {
  player = first_dive()
  player.tab.focus(board())
  for key in ["down", "left", "w", "down", "space", "right", "r", "right", "x", "enter"] {
    player.tab.press(key)
  }

  expect player.slate() == "~~.~. ~##.. .~.~. ....~ ~.~.."
  expect player.readout() == "C2: rock."
  for key in ["e", "up", "w", "left", "r", "left", "down"] { player.tab.press(key) }
  expect player.slate() == "~~~~. ~#... .~.~. ....~ ~.~.."
  expect player.readout() == "A2: water. So far it's 4 steps from open air."
  player.tab.press("ctrl+z")
  expect player.readout() == "A2: water. It isn't joined to an exit yet."
  player.tab.press("ctrl+shift+z")
  expect player.slate() == "~~~~. ~#... .~.~. ....~ ~.~.."
}

type Picture = plain | warning | hint | cave

test "whatever the canvas shows, the cell that's read out is the one that's framed" {
  set_time_limit(120s)
  player = first_dive()
  player.tab.set_reduced_motion(true)
  match each(Picture.all) {
    :plain => player.sweep("A1")
    :warning => player.sweep("B2")
    :hint => player.tab.press("h")
    :cave => player.solve_first_dive()
  }

  player.tab.hover("Dives")
  expect player.framed_cells().is_empty()
  for (key, cell) in [("down", "A1"), ("down", "A2"), ("right", "B2")] {
    player.tab.press_in(board(), key)
    expect player.readout().starts_with(cell) and player.framed_cells() == [cell]
  }
}

test "an undo in the middle of a stroke takes the stroke back, and ends it" {
  player = first_dive()
  player.point_at("A2")
  player.tab.pointer_down()
  player.tab.press("ctrl+z")
  player.point_at("C2")
  player.tab.pointer_up()
  expect player.slate() == first_fresh
}

test "steps are counted, and the way out is traced, until that's switched off" {
  player = first_dive()
  player.sweep("E1 E3")
  expect player.writing_span("E3") > 0
  player.point_at("E2")
  expect player.color("E1", down: 0.9).b < 160 and player.color("E3", down: 0.9).b > 170
  player.tab.click("Count steps for me")
  expect player.writing_span("E3") == 0
  player.tab.reload()
  expect not player.tab.is_checked("Count steps for me")
}

test "the line under the slate doesn't count steps once that's switched off" {
  player = first_dive()
  player.tab.click("Count steps for me")
  player.sweep("E1 E3")
  expect player.readout() == "E3: water."
  player.point_at("D3")
  expect player.readout() == "D3: an arrow east that says 4."
}

// All that the page says as the pointer rests on each of some cells.
fn screens(player: Player, cells: Str) -> List<Text> {
  cells.words().list().map(cell => {
    player.point_at(cell)
    player.tab.screen()
  })
}

test "what the page says of a cell depends on its swim only while steps are counted" {
  is_counting = each(true, false)
  player = first_dive()
  if not is_counting { player.tab.click("Count steps for me") }
  player.sweep("A1 A3 E3 E2")
  cells = "A1 B1 A2 B3 C3 D3 E3 E4"
  cut_off = screens(player, cells)
  player.sweep("C1 E1")
  for i, joined in screens(player, cells) { expect (joined != cut_off[i]) == is_counting }
}

test "the count in the water reaches two digits on the tenth step from an exit" {
  player = open_page("/?dive=8")
  player.tab.click("Warn me of contradictions")
  player.sweep("H3 A3 A5")
  expect 0 < player.writing_span("A4") < 18 and player.writing_span("A5") > 18
}

test "a marker shows the distance that it gives" {
  player = open_page("/?dive=7")
  expect 0 < player.writing_span("E5", is_dark: true) < 21
  expect player.writing_span("A6", is_dark: true) > 21
}

// How many strokes of a label in the margin are crossed by a line down its middle.
fn strokes(player: Player, cell: Str, across: F64, down: F64) -> Int {
  var count = 0, was_inked = false
  for i in -12..=12 {
    is_inked = player.color(cell, across: across, down: down + F64(i) / 100.0).r < 190
    if is_inked and not was_inked { count += 1 }
    was_inked = is_inked
  }

  count
}

test "the margins are lettered and numbered as the hints name cells" {
  player = first_dive()
  expect ["B1", "C1", "E1"].map(cell => strokes(player, cell, 0.5, -0.175)) == [3, 2, 3]
  expect strokes(player, "A1", -0.175, 0.5) == 1 and strokes(player, "A2", -0.175, 0.5) > 1
}
