// Asking about a cell, and what's then said, shown and done.
import test_tabs { wait }
import ./player { Player, board, first_dive, first_fresh, is_amber, open_page }

with test_tabs

const question = "Which cell? Pick an unshaded cell."

fn asking() -> Player {
  player = first_dive()
  player.tab.click("Ask")
  expect player.status() == question and player.buttons() == ["Hint", "Close", "Suppose"]
  player
}

test "the answer is a hint for the cell that's picked, and taking it is one step for Undo" {
  player = asking()
  player.sweep("D2")
  expect player.status()
    == "D2 must be rock Suppose that it's water. Then a swim north from D3 (red) reaches open air in 2 steps. That's a shortcut, since the marker says 4."
  player.tab.hover("Close")  // This takes the cursor's frame off the line.
  expect player.red_line() == ["D1v", "D2v"] and player.tab.is_disabled("Undo")
  player.tab.click("Shade it as rock")
  expect player.slate() == ".~.~. ...#. .~.~. ....~ ~.~.."
  player.tab.click("Undo")
  expect player.slate() == first_fresh and player.tab.is_disabled("Undo")
}

test "a marker or an exit isn't picked, a drag shades nothing, and Hint is as it was" {
  player = first_dive()
  player.tab.click("Rock")
  player.tab.click("Ask")
  for cells in ["B3", "D1", "B3 A3 A1"] {
    player.sweep(cells)
    expect player.status() == question
  }

  player.sweep("E2 A2")
  expect player.status().starts_with("E2 must be water")
  player.tab.click("Close")
  expect player.slate() == first_fresh and player.tab.is_disabled("Undo")
  player.tab.click("Hint")
  expect player.status().starts_with("C1 must be water")
}

test "a shaded cell is neither picked nor rubbed out, and the other pencil picks too" {
  player = first_dive()
  player.sweep("C1")
  player.tab.click("Ask")
  player.sweep("C1")
  player.right_click("C1")
  expect player.status() == question
  player.right_click("B5")
  expect player.status().starts_with("B5 must be water")
  player.tab.press("escape")
  expect player.slate() == ".~~~. ..... .~.~. ....~ ~.~.."
}

test "Space or Enter picks the framed cell, however the frame got there" {
  set_time_limit(120s)
  player = first_dive()
  if each(false, true) {
    player.point_at("B2")
  } else {
    for key in ["down", "down", "right"] { player.tab.press_in(board(), key) }
  }

  player.tab.press("a")
  key = each("space", "enter")
  player.tab.key_down(key)
  player.tab.key_repeat(key)
  player.tab.key_up(key)
  expect player.status().starts_with("B2 must be rock") and player.tab.is_disabled("Undo")
  player.tab.press("h")
  expect player.slate() == ".~.~. .#... .~.~. ....~ ~.~.."
}

test "a touch picks a cell, and a second finger shades nothing until the first is lifted" {
  player = asking()
  for finger, cell in ["D2", "A2"] {
    (x, y) = player.pixel(cell)
    player.tab.finger_down(board(), x, y, finger: finger + 1)
  }

  for finger in 1..=2 { player.tab.finger_up(finger: finger) }
  expect player.status().starts_with("D2 must be rock") and player.tab.is_disabled("Undo")

  // The pencils then work as they do with any hint open.
  player.sweep("A2")
  expect player.slate() == ".~.~. ~.... .~.~. ....~ ~.~.."
    and player.status().starts_with("Each arrow")
}

test "an answer that looks ahead frames the cells that it borrows, and shades none of them" {
  player = asking()
  player.sweep("A1")
  expect player.status()
    == "A1 must be water Suppose that it's rock. Then B3's west way leads into a dead end, where the only way out is against an arrow. This looks ahead to 2 cells in a dashed frame."
  player.tab.hover("Close")
  framed = player.cells().filter(cell => [0.3, 0.38, 0.46].any(across => {
    is_amber(player.color(cell, across: across, down: 0.04))
  }))

  expect framed == ["A1", "B2", "A4"]
  player.tab.click("Shade it as water")
  expect player.slate() == "~~.~. ..... .~.~. ....~ ~.~.."
}

test "a mistake gets Hint's own hint, whichever cell is picked" {
  player = first_dive()
  player.tab.click("Warn me of contradictions")
  player.sweep("D2")
  player.tab.click("Ask")
  expect player.status() == question
  player.sweep("B5")
  answer = player.status()
  expect answer.starts_with("D2 must be rock, not water")
    and player.slate() == ".~.~. ...~. .~.~. ....~ ~.~.."
  player.tab.press("escape")
  player.tab.press("h")
  expect player.status() == answer
}

test "an answer isn't saved, and doesn't start the dive" {
  player = open_page("/?dive=12")
  player.tab.click("Ask")
  if each(false, true) {
    player.sweep("F12")
    expect player.status().starts_with("F12 must be water")
  }

  player.tab.reload()
  expect player.status().starts_with("Everything that you've learned")
  player.tab.click("Dives")
  expect player.tab.is_visible("End of the Line, 12 × 12")
}

test "Escape or Undo calls the question off, and a trial has no Ask" {
  player = open_page("/?dive=2")
  (fresh, advice) = (player.slate(), player.status())
  player.tab.click("Ask")
  player.tab.press("escape")
  player.sweep("C1")
  expect player.slate() == "{fresh[..2]}~{fresh[3..]}" and fresh[2] == '.'
  player.tab.click("Ask")
  expect player.status() == question
  player.tab.click("Undo")
  expect player.slate() == fresh and player.status() == advice
  player.tab.click("Suppose")
  player.tab.press("a")
  expect not player.tab.is_visible("Ask") and player.status().starts_with("What if…")
  player.tab.press("d")
  expect player.status() == advice
}

type Ending = close | hint | suppose | key | redo | wipe | other_dive | other_tab

fn end_question(player: Player, ending: Ending) {
  match ending {
    :close => player.tab.click("Close")
    :hint => player.tab.click("Hint")
    :suppose => player.tab.click("Suppose")
    :key => {
      player.point_at("D2")
      player.tab.press("r")
    }
    :redo => player.tab.click("Redo")
    :wipe => player.tab.click("Wipe")
    :other_dive => {
      player.tab.click("Dives")
      player.tab.click("Even Split, 5 × 5")
    }
    :other_tab => first_dive().sweep("A1")
  }
}

test "whatever else calls the question off also does what it always does" {
  set_time_limit(120s)
  (ending, words, slate) = each(
    (Ending.close, "Each arrow", ".~~~. ..... .~.~. ....~ ~.~.."),
    (Ending.hint, "A3 must be water", ".~~~. ..... #~.~. ....~ ~.~.."),
    (Ending.suppose, "What if…", ".~~~. ..... .~.~. ....~ ~.~.."),
    (Ending.key, "Each arrow", ".~~~. ...#. .~.~. ....~ ~.~.."),
    (Ending.redo, "Each arrow", ".~~~~ ..... .~.~. ....~ ~.~.."),
    (Ending.wipe, "Each arrow", first_fresh),
    (Ending.other_dive, "A single arrow", ".~.~. ~...~ ..~.. ~.... .~.~."),
    (Ending.other_tab, "Each arrow", "~~~~. ..... .~.~. ....~ ~.~.."),
  )
  player = first_dive()
  for cell in ["C1", "E1"] { player.sweep(cell) }
  player.tab.click("Undo")
  player.tab.press("a")
  expect player.status() == question
  end_question(player, ending)
  expect player.status().starts_with(words) and player.slate() == slate

  // The next click shades, and picks nothing.
  player.sweep("E3")
  expect player.slate()[16] == '~' and not player.status().starts_with("E3 must")
}

test "what doesn't change the slate leaves the question open" {
  player = asking()
  player.point_at("B3")
  for key in ["a", "x", "r", "e", "space", "ctrl+z", "k", "d", "o"] { player.tab.press(key) }
  player.tab.click("Count steps for me")
  open_page("/?dive=2").sweep("C1")
  expect player.status() == question and player.slate() == first_fresh
}

test "there's no asking while a hint is open" {
  player = first_dive()
  player.tab.click("Hint")
  player.tab.press("a")
  expect player.status().starts_with("C1 must be water")
    and player.buttons() == ["Shade it as water", "Close", "Suppose"]
  player.sweep("A1")
  expect player.slate() == "~~.~. ..... .~.~. ....~ ~.~.."
}

test "there's no asking on a full slate, though Hint still finds its mistake" {
  player = first_dive()
  player.sweep("A4")
  player.solve_first_dive()
  player.tab.press("a")
  expect player.tab.is_disabled("Ask") and player.status().starts_with("That can't be right")
  player.tab.click("Hint")
  expect player.status().starts_with("A4 must be rock, not water")
  for key in ["h", "a"] { player.tab.press(key) }
  expect player.status().starts_with("Mapped")
}

test "asking in the middle of a stroke ends it, and keeps what it has shaded" {
  player = first_dive()
  player.point_at("A1")
  player.tab.pointer_down()
  player.tab.press("a")
  player.point_at("A3")
  player.tab.pointer_up()
  expect player.status() == question and player.slate() == "~~.~. ..... .~.~. ....~ ~.~.."
}

test "a warning keeps its words and its picture during the question" {
  player = first_dive()
  player.sweep("D2")
  player.tab.click("Ask")
  expect player.status().starts_with("{question} As the slate stands, a swim north from D3 (red)")
  expect player.red_line() == ["D1v", "D2v"]
}

test "a press that picks nothing hides the warning until it's let go, as a stroke does" {
  player = first_dive()
  player.sweep("D2")
  player.tab.click("Ask")
  warned = player.status()
  player.press_at(player.spot("B3"), :mouse)
  expect player.status() == question and warned != question
  player.let_go(:mouse)
  expect player.status() == warned
}

test "the question only covers an answer from \"Rule it out\"" {
  player = first_dive()
  player.tab.click("Suppose")
  player.right_click("C1")
  for key in ["o", "a"] { player.tab.press(key) }
  expect player.status() == question
  player.tab.press("escape")
  expect player.status().ends_with("so C1 is settled as water.")
}

test "a touch that's interrupted has still picked its cell, and the pencil then works as usual" {
  player = asking()
  player.press_at(player.spot("D2"), :finger)
  player.tab.cancel_touch()
  expect player.status().starts_with("D2 must be rock")
  wait(1s)
  player.tab.click("Close")
  player.click("A1")
  expect player.slate() == "~~.~. ..... .~.~. ....~ ~.~.."
}
