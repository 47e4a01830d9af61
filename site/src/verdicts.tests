// What "Rule it out" says, shows and does.
import test_tabs { wait }
import ./player { Player, board, first_dive, first_fresh, is_amber, is_red, open_page }

with test_tabs

fn marked_guesses(player: Player) -> Text {
  player.cells().filter(cell => is_amber(player.color(cell, across: 0.9, down: 0.3))).join(" ")
}

const not_yet = "There's no contradiction yet."
const guessed = "There's a contradiction, but a guess may be to blame."
const older = "The mistake is older than the trial. With only the settled cells,"
const d3_shortcut = "a swim north from D3 (red) reaches open air in 2 steps. That's a shortcut, since the marker says 4."

test "a supposition is ruled out only once its argument is shaded, and Undo brings the trial back" {
  set_time_limit(120s)
  player = first_dive()
  player.tab.click("Suppose")
  player.tab.press("o")
  expect player.tab.is_disabled("Rule it out") and player.status().starts_with("What if… The next")
  player.sweep("C4")
  expect player.status().starts_with("Supposing that C4 is water")
    and not player.tab.is_visible("Hint")
  player.tab.click("Rule it out")
  expect player.status().starts_with("Supposing that C4 is water {not_yet}")
  expect player.slate() == ".~.~. ..... .~.~. ..~.~ ~.~.."

  player.sweep("C3")
  warning = player.status()
  expect warning.contains(
    "As the slate stands, a swim east from B3 (red) reaches open air in 3 steps."
  )
  player.tab.click("Rule it out")
  expect player.status()
    == "Ruled out Supposing water led to a contradiction, so C4 is settled as rock."
  expect player.slate() == ".~.~. ..... .~.~. ..#.~ ~.~.." and player.loose_cells() == ""
  expect player.tab.is_visible("Hint")

  player.tab.click("Undo")
  expect player.status() == warning and player.slate() == ".~.~. ..... .~~~. ..~.~ ~.~.."
  expect player.loose_cells() == "C3 C4" and player.ringed_cells() == "C4"
}

test "a guess is named and marked beside the warning, but not a cell that follows" {
  set_time_limit(120s)
  player = first_dive()
  player.tab.click("Suppose")
  player.click("A1 C1 D2")
  expect player.status().ends_with(d3_shortcut) and marked_guesses(player) == ""
  before = player.slate()
  player.tab.click("Rule it out")
  expect player.status()
    == "Supposing that A1 is water {guessed} D2 is a guess, marked “?”. As the slate stands, {d3_shortcut}"
  expect player.slate() == before and marked_guesses(player) == "D2"
  player.tab.click("Drop")
  expect player.slate() == first_fresh and marked_guesses(player) == ""
}

test "with warnings off, the argument is still checked, in whatever order it was shaded" {
  set_time_limit(120s)
  player = open_page("/?dive=2")
  player.tab.click("Warn me of contradictions")
  player.tab.click("Suppose")
  player.click("D4 D1 E4")
  expect player.status().starts_with("Supposing that D4 is water Shade what follows")
  player.tab.click("Rule it out")
  expect player.status()
    == "Supposing that D4 is water {guessed} D1 and E4 are guesses, marked “?”."
  expect marked_guesses(player) == "D1 E4" and player.red_line().is_empty()
  player.right_click("D3")
  player.tab.press("o")
  expect player.slate() == ".~..~ ~.... ..~.~ ..~#. .~..." and player.tab.is_visible("Ruled out")
}

test "every guess is marked, and the first three in reading order are named" {
  set_time_limit(120s)
  player = open_page("/?dive=1")
  player.tab.click("Warn me of contradictions")
  player.tab.click("Suppose")
  player.click("A1 D4 D2 B2")
  player.tab.press("o")
  expect player.status().ends_with("{guessed} B2, D2 and D4 are guesses, marked “?”.")
  player.click("B4 C2")
  player.tab.click("Rule it out")
  expect player.status().ends_with("{guessed} B2, C2, D2 and 2 more are guesses, marked “?”.")
  expect marked_guesses(player) == "B2 C2 D2 B4 D4"
}

test "a mistake that's older than the trial is shown, even with warnings off" {
  player = open_page("/?dive=1")
  player.tab.click("Warn me of contradictions")
  player.sweep("D2")
  player.tab.click("Suppose")
  player.sweep("A1")
  player.tab.click("Rule it out")
  expect player.status() == "Supposing that A1 is water {older} {d3_shortcut}"
  expect player.red_line() == ["D1v", "D2v"]
  expect player.slate() == "~~.~. ...~. .~.~. ....~ ~.~.." and player.loose_cells() == "A1"
}

// With the trial's rock, B3's east way and E4's arrow would be dead ends too.
test "an older mistake is shown as the settled cells have it, and not as the trial does" {
  player = first_dive()
  player.right_click("A2 A4")
  player.tab.click("Suppose")
  player.right_click("D5 C3")
  player.tab.click("Rule it out")
  expect player.status()
    .starts_with("Supposing that D5 is rock {older} B3's west way leads into a dead end")
  expect is_red(player.color("A3")) and is_red(player.color("B3", across: 0.2))
  expect not is_red(player.color("E5")) and not is_red(player.color("E4", down: 0.8))
}

test "an answer stays until the next change, and isn't a step for Undo" {
  set_time_limit(120s)
  player = first_dive()
  player.tab.click("Suppose")
  player.click("A1 D2")
  player.tab.press("o")
  answer = player.status()
  for button in ["Rock", "Count steps for me"] { player.tab.click(button) }
  for key in ["h", "s", "escape"] { player.tab.press(key) }
  player.sweep("A1")
  expect player.status() == answer and answer.contains(guessed)

  (x, y) = player.pixel("E5")
  player.tab.finger_down(board(), x, y)
  expect not player.status().contains(guessed)
  player.tab.cancel_touch()
  expect player.status() == answer

  player.tab.click("Undo")
  expect player.slate() == "~~.~. ..... .~.~. ....~ ~.~.."
  player.tab.click("Redo")
  expect not player.status().contains(guessed) and marked_guesses(player) == ""
}

test "a hint covers the answer while it's open, and another tab's change ends it" {
  (first, second) = (first_dive(), first_dive())
  first.tab.click("Suppose")
  first.right_click("C1")
  first.tab.click("Rule it out")
  first.tab.press("h")
  expect first.status().contains("must be") and not first.status().contains("settled")
  first.tab.press("escape")
  expect first.status().ends_with("so C1 is settled as water.")
  second.sweep("A1")
  expect first.status().starts_with("Each arrow points")
}

test "ruling out the last cell maps the cave, and says both" {
  player = first_dive()
  player.flood_first_dive()
  player.tab.click("Rock")
  player.sweep("B2 D2 D4 B4")
  player.tab.click("Suppose")
  player.right_click("A4")
  player.tab.click("Rule it out")
  expect player.status()
    .starts_with("Mapped Supposing water led to a contradiction, so A4 is settled as rock. All 5")
  expect player.tab.is_visible("Skip the tour")
}

test "nothing is said to be settled if another tab's unheard save takes the trial's place" {
  player = first_dive()
  player.tab.click("Suppose")
  player.right_click("C1")
  book = `{"slates":{"1":"~~.~. ..... .~.~. ....~ ~.~.."}}`
  player.store_logbook(book, is_heard: false)
  player.tab.click("Rule it out")
  expect player.slate() == "~~.~. ..... .~.~. ....~ ~.~.."
    and player.status().starts_with("Each arrow")
}

test "that there's no contradiction comes before what the note says of a trial that's all but done" {
  player = first_dive()
  player.tab.click("Suppose")
  player.flood_first_dive()
  player.tab.click("Rule it out")
  title = "Supposing that A1 is water"
  expect player.status() == "{title} {not_yet} Every marker is true, so what's left is rock."
  wait(1s)
  player.tab.click("Fill in the rock")
  complete = "This trial completes the map. Keep it to see the cave."
  expect player.status() == "{title} {complete}"
  wait(1s)
  player.tab.click("Rule it out")
  expect player.status() == "{title} {not_yet} {complete}"
}
