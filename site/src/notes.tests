import test_tabs { TestColor }
import ./player { Player, first_dive, first_fresh, is_amber, is_red, open_page }
import ./rules/dives { dives }
import ./rules/notation { write_slate }
import ./rules/puzzle { Shade, other_shade }

with test_tabs

test "a hint that declares rock draws the shortcut that water would make" {
  player = first_dive()
  player.sweep("A1 E1 E5 A5")
  player.sweep("A2 A3 E3")
  player.sweep("A2")
  player.right_click("B2")
  player.tab.click("Hint")
  expect player.status()
    == "D2 must be rock Suppose that it's water. Then a swim north from D3 (red) reaches open air in 2 steps. That's a shortcut, since the marker says 4."
  expect player.red_line() == ["D1v", "D2v"]
  expect player.slate() == "~~~~~ .#.~~ ~~~~~ ....~ ~~~~~"

  player.tab.click("Shade it as rock")
  expect player.slate() == "~~~~~ .#.#~ ~~~~~ ....~ ~~~~~" and player.red_line().is_empty()
}

test "a hint changes nothing until it's taken, and goes when the slate changes" {
  player = first_dive()
  player.tab.click("Hint")
  expect player.status()
    == "C1 must be water Suppose that it's rock. Then the arrow at B1 points into rock."
  player.tab.click("Close")
  expect player.slate() == first_fresh and player.tab.is_disabled("Undo")
  player.tab.press("h")
  player.sweep("A2")
  expect player.status().starts_with("Each arrow points")
  player.tab.press("h")
  player.tab.click("Undo")
  expect player.status().starts_with("Each arrow points") and player.slate() == first_fresh
}

test "a click on a marker closes a hint, though it changes nothing" {
  player = first_dive()
  advice = player.status()
  player.tab.click("Hint")
  expect player.status().starts_with("C1 must be water")
  player.click("B3")
  expect player.status() == advice and player.slate() == first_fresh
  expect player.tab.is_disabled("Undo")
}

test "a hint stays until H is pressed again, however long it's held" {
  player = first_dive()
  player.tab.key_down("h")
  for _ in 0..40 { player.tab.key_repeat("h") }
  player.tab.key_up("h")
  expect player.status().starts_with("C1 must be water") and player.tab.is_disabled("Undo")
}

test "hints alone finish the dive, and mend a mistake first" {
  player = first_dive()
  player.right_click("E2")
  player.tab.press("h")
  expect player.status().starts_with("E2 must be water, not rock")
  for _ in 0..40 { player.tab.press("h") }
  expect player.status().starts_with("Mapped")
}

test "a contradiction is drawn as soon as it's made, unless warnings are off" {
  player = first_dive()
  player.sweep("B2")
  expect player.status()
    == "That can't be right As the slate stands, a swim north from B3 (red) reaches open air in 4 steps: 2 to the marker at B1, and then its 2. That's a shortcut, since the marker says 6."
  player.tab.hover("Hint")  // This takes the cursor's frame off the line.
  expect player.red_line() == ["B1v", "B2v"]
  expect is_red(player.color("B3", across: 0.8)) and not is_red(player.color("B1", across: 0.8))
  player.tab.click("Warn me of contradictions")
  expect player.status().starts_with("Each arrow points") and player.red_line().is_empty()
}

test "a full slate that's wrong says why, even with warnings off" {
  player = first_dive()
  player.tab.click("Warn me of contradictions")
  player.sweep("A4")
  player.solve_first_dive()
  expect player.status().starts_with("That can't be right")
  player.sweep("A4")
  expect player.status().starts_with("Mapped")
}

test "once all the water is found, the rock can be filled in" {
  player = first_dive()
  player.flood_first_dive()
  expect player.status().starts_with("Every marker is true")
  player.tab.click("Fill in the rock")
  expect player.status().starts_with("Mapped")
}

test "once all the water is found, a hint still shows why a cell is rock" {
  player = first_dive()
  player.flood_first_dive()
  player.tab.press("h")
  expect player.status().starts_with("B2 must be rock Suppose that it's water.")
  player.tab.hover("Close")  // This takes the cursor's frame off the slate.
  expect player.red_line() == ["B1v", "B2v"]
}

test "every cell that's left gets a hint of its own, with a reason, until the map is finished" {
  set_time_limit(120s)
  (number, is_flooded, by_key) = (each(1, 3), each(false, true), each(false, true))
  cave = dives[number - 1].cave()
  slate = if is_flooded {
    cave.solution.map(shade => if shade == :rock { Shade.unshaded } else { shade })
  } else {
    cave.puzzle.fresh_slate()
  }

  book = "\{\"slates\":\{\"{number}\":\"{write_slate(slate)}\"\}\}"
  player = open_page("/?dive={number}", logbook: book)
  var left = cave.puzzle.grid.cells_where(cell => slate[cell] == :unshaded)
  while not left.is_empty() {
    if by_key { player.tab.press("h") } else { player.tab.click("Hint") }
    words = player.status()
    cell = left.first_where(it => words.starts_with("{cave.puzzle.grid.name(it)} must be"))
      else panic("that's no hint for a cell that's left: {words}")
    shade = cave.solution[cell]
    expect words.contains("must be {shade.name} Suppose that it's {other_shade(shade).name}. Then")
    if by_key { player.tab.press("h") } else { player.tab.click("Shade it as {shade.name}") }
    left.retain(it => it != cell)
  }

  expect player.status().starts_with("Mapped")
}

test "an arrow into rock is crossed out" {
  player = first_dive()
  player.right_click("C1")
  expect player.status().ends_with("the arrow at B1 points into rock.")
  expect is_red(player.color("C1", across: 0.22))
}

test "a route that's too long is drawn in white" {
  player = open_page("/?dive=2")
  player.right_click("A3")
  expect player.status().ends_with("B5 says 4, but its best route (dotted) takes 6 steps.")
  cells = ["A1", "B2", "C2", "B3", "A4", "B4", "D4", "A5", "C5"]
  expect cells.filter(cell => player.color(cell, across: 0.38).b == 255)
    == ["B2", "B3", "A4", "B4", "A5"]
}

test "a shortcut's steps are numbered from its marker" {
  // This is the solution of dive 11, but with water at D1.
  slate = "~~~~~~~~~~~#~#~####~~~~#~#~~~##~#~~~~#~~#~~####~#~~#~~~~~~~~~#~#~##~##~#~~~~~~#~~~##~#~##~#~~~~~~~~~"
  player = open_page("/?dive=11", logbook: `{"slates":{"11":"` + slate + `"}}`)
  expect player.status()
    .contains("from J2 (red) reaches open air in 28 steps: 13 to the marker at B5")

  // C2 is the ninth step, and C3 is the tenth.
  expect player.writing_span("C3", reach: 14) > player.writing_span("C2", reach: 14) + 3
}

// Takes some hints, and asks for one more.
fn hint_after(player: Player, taken: Int) {
  for _ in 0..2 * taken + 1 { player.tab.press("h") }
}

// The markers that are red, and the cells that have crosses. A marker's red is the paler of the
// two, and is looked for below its middle too, in case there's a number there.
fn red_marks(player: Player) -> (Text, Text) {
  var markers = List<Text>(), crosses = List<Text>()
  for cell in player.cells() {
    middle = player.color(cell)
    if is_red(middle) and middle.g < 90 {
      crosses.push(cell)
    } else if is_red(middle) or is_red(player.color(cell, down: 0.68)) {
      markers.push(cell)
    }
  }

  (markers.join(" "), crosses.join(" "))
}

const warning = "That can't be right As the slate stands,"
const dead_end = "leads into a dead end, where the only way out is against an arrow."

test "a warning blames the arrow that leads into a dead end, and crosses out what it reaches" {
  set_time_limit(120s)
  (dive, rocks, arrow, marks) = each(
    (5, "D3 E4 D5", "C4's east way", ("C4", "D4")),
    (12, "G8 I8 H9", "H7's south way", ("H7", "H8")),
    (1, "A2 A4", "B3's west way", ("B3", "A3")),
    (1, "D5", "the arrow at E4", ("E4", "E5")),
  )
  player = open_page("/?dive={dive}")
  player.right_click(rocks)
  expect player.status() == "{warning} {arrow} {dead_end}"
  expect red_marks(player) == marks
}

test "a hint blames the arrow that leads into a dead end, and crosses out what it reaches" {
  set_time_limit(120s)
  (dive, taken, cell, arrow, marks) = each(
    (5, 11, "D5", "C4's east way", ("C4", "D4")),
    (12, 50, "I8", "H7's south way", ("H7", "H8")),
    (11, 74, "H7", "the arrow at H5", ("H5", "G6 H6")),
  )
  player = open_page("/?dive={dive}")
  hint_after(player, taken)
  expect player.status() == "{cell} must be water Suppose that it's rock. Then {arrow} {dead_end}"
  expect red_marks(player) == marks
}

// A red line may leave a marker too, but it's darker.
fn is_marker_red(color: TestColor) -> Bool { is_red(color) and color.g >= 90 }

// The ways in which a marker has a red head.
fn red_heads(player: Player, cell: Str) -> Text {
  heads = [("north", 0.5, 0.2), ("east", 0.8, 0.5), ("south", 0.5, 0.8), ("west", 0.2, 0.5)]
  heads
    .filter(head => is_marker_red(player.color(cell, across: head.1, down: head.2)))
    .map(head => Text(head.0))
    .join(" ")
}

test "only the way of a double arrow that leads into a dead end has a red head" {
  player = open_page("/?dive=1")
  player.right_click("A2 A4")
  player.sweep("A3")
  expect player.status() == "{warning} B3's west way {dead_end}"
  expect red_heads(player, "B3") == "west" and is_amber(player.color("B3", across: 0.8))
}

test "a hint reddens only that way too, but a circle or a shortcut reddens both" {
  set_time_limit(120s)
  hinted = open_page("/?dive=12")
  hint_after(hinted, 50)
  expect red_heads(hinted, "H7") == "south"

  circled = open_page("/?dive=5")
  circled.right_click("A6 B6 C5")
  expect red_heads(circled, "B4") == "east west"

  beaten = open_page("/?dive=1")
  beaten.sweep("B2")
  expect red_heads(beaten, "B3") == "east west"
}

test "double arrows that lead round in a circle are all red, and nothing is crossed out" {
  player = open_page("/?dive=5")
  player.right_click("A6 B6 C5")
  expect player.status()
    == "{warning} the double arrows at A4 and B4 lead round in a circle: A4's south way has to pass B4, whose west way leads back to A4. Both ways of each have to count, so each would be farther from open air than the next."
  expect red_marks(player) == ("A4 B4", "")

  player.tab.press("h")
  expect player.status().contains("Then the double arrows at A4 and B4 lead round in a circle")
  expect red_marks(player) == ("A4 B4", "")
}

test "water that's walled in is said to be cut off, and all of its pocket is crossed out" {
  player = open_page("/?dive=9")
  player.right_click("H6 G7 G8")
  player.sweep("H8")
  expect player.status() == "{warning} the water at H8 is cut off from every exit."
  expect red_marks(player) == ("", "H7 H8")
}

fn is_white(color: TestColor) -> Bool { color.r > 240 and color.g > 240 and color.b > 240 }

// How many times a color starts or stops along a line.
fn count_changes(is_inked: [Bool]) -> Int {
  List.filled_by(is_inked.size - 1, i => is_inked[i] != is_inked[i + 1]).count(it => it)
}

test "a shortcut is drawn beside the dotted route that it beats, and the rest is dimmed" {
  set_time_limit(120s)
  player = open_page("/?dive=3")
  player.sweep("A5")
  player.tab.click("Hint")
  expect player.status()
    == "A5 must be rock, not water Suppose that it's water. Then a swim west from B5 (red) reaches open air in 2 steps. That's a shortcut, since the arrow's way (dotted) takes at least 4."
  expect player.red_line() == ["A4v", "A5>"]

  // The dotted route goes from B5 by C5, C4 and B4 to the exit at A4, and has a disc on each blank.
  blanks =
    player.cells().filter(cell => not ["B1", "D1", "A2", "E2", "C3", "A4", "B5", "D5"].has(cell))
  expect blanks.filter(cell => is_white(player.color(cell, across: 0.38))) == ["B4", "C4", "C5"]
  between = List.filled_by(28, i => is_white(player.color("C4", down: 0.72 + F64(i) / 50.0)))
  expect count_changes(between) >= 4

  lights = ["C4", "C2"].map(cell => player.color(cell, across: 0.17, down: 0.83).r)
  expect lights[0] > lights[1] + 30
}

test "a hint that looks ahead has a dashed frame round each cell that it borrows" {
  player = open_page("/?dive=1")
  player.right_click("A1")
  player.tab.click("Hint")
  expect player.status().ends_with("This looks ahead to 2 cells in a dashed frame.")

  var solid = List<Text>(), dashed = List<Text>()
  for cell in player.cells() {
    top = List.filled_by(
      11,
      i => is_amber(player.color(cell, across: 0.25 + F64(i) / 25.0, down: 0.04)),
    )
    if top.all(it => it) { solid.push(cell) } else if count_changes(top) >= 2 { dashed.push(cell) }
  }

  expect solid == ["A1"] and dashed == ["B2", "A4"]
}
