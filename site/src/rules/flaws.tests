import random
import ./grid { Grid }
import ./judge { is_solution }
import ./puzzle { Slate }
import ./samples { add_markers, all_solutions, puzzle_of, random_map, slate_of }

fn flaw_in(puzzle: Str, slate: Str) -> Flaw? { simplest_flaw(puzzle_of(puzzle), slate_of(slate)) }

test "an arrow into rock is blocked" {
  expect flaw_in("E . <\n. . .", "~#~ ...") == Flaw { cell: 2, fault: :blocked(:west) }
  expect flaw_in("E . <\n. . .", "~.~ ...") is none
}

test "water that's walled in is stranded" {
  expect flaw_in("E . . .", "~#~.") == Flaw { cell: 2, fault: :stranded([2, 3]) }
  expect flaw_in("E . . .", "~#..") is none
}

test "a marker is too far away once its short route is blocked" {
  hope = Route { cells: [8, 7, 4, 3, 0], steps: 4 }
  expect flaw_in("E . .\n. . .\n. . <4", "~.. ... ..~") is none
  expect flaw_in("E . .\n. . .\n. . <3", "~#. ... #.~") == Flaw { cell: 8, fault: :too_far(hope) }
}

test "shaded water that beats a marker's distance is a shortcut" {
  swim = Route { cells: [2, 1, 0], steps: 2 }
  hope = Route { cells: [2], steps: 6 }
  expect flaw_in("E . v6\n. . .\n. . .", "~~~ ... ...")
    == Flaw { cell: 2, fault: :shortcut(:west, swim, hope) }
}

test "a shortcut may end at a marker that gives its distance" {
  flaw = flaw_in("E . <2 . v8\n. . . . .\n. . . . .", "~.~~~ ..... .....")
  expect flaw?.fault is some(:shortcut(:west, swim, _))
    and swim == Route { cells: [4, 3, 2], steps: 4 }
}

test "a way that only ties with a single arrow is a flaw, but not with a double one" {
  swim = Route { cells: [3, 1, 0], steps: 2 }
  hope = Route { cells: [3, 2, 0], steps: 2 }
  expect flaw_in("E .\n. <", "~~ .~") == Flaw { cell: 3, fault: :shortcut(:north, swim, hope) }
  expect flaw_in("E .\n. ^<", "~~ .~") is none
}

test "one way of a double arrow mustn't beat the other" {
  flaw = flaw_in("E >< . . E", "~~..~")
  expect flaw?.fault is some(:shortcut(:west, swim, hope)) and swim.steps == 1 and hope.steps == 3
}

test "a shortcut never doubles back through its own marker" {
  flaw = flaw_in(". . v8 <\nE . . .\n. . . .", "~~~~ ~... ....")
  expect flaw?.fault is some(:shortcut(:west, swim, _)) and swim.cells == [2, 1, 0, 4]
}

test "a marker that's too far away is blamed, and not the one that it points at" {
  flaw = flaw_in("E . . . . < <2", "~....~~")
  expect flaw?.cell == 6 and flaw?.fault is some(:too_far(_))
}

// A small puzzle with true markers, and a map for it in which one cell may be wrong.
fn nearly_right(edit rng: random.Rng) -> (Puzzle, Slate) {
  (bare, map) = random_map(edit rng, Grid(4, 4))
  var puzzle = bare, slate = map
  add_markers(edit rng, edit puzzle, slate)
  cell = rng.below(slate.size)
  if not puzzle.has_clue(cell) {
    slate[cell] = if slate[cell] == :water { :rock } else { :water }
  }

  (puzzle, slate)
}

test "a fully shaded slate has a flaw to show unless it's a solution" (seed: u32) {
  var rng = random.new(seed)
  (puzzle, slate) = nearly_right(edit rng)
  expect (simplest_flaw(puzzle, slate) is none) == is_solution(puzzle, slate)
}

test "no way of finishing a flawed slate works" (seed: u32) {
  var rng = random.new(seed)
  (puzzle, map) = nearly_right(edit rng)
  var slate = map
  for _ in 0..6 {
    cell = rng.below(slate.size)
    if not puzzle.has_clue(cell) { slate[cell] = :unshaded }
  }

  if simplest_flaw(puzzle, slate) is not none { expect all_solutions(puzzle, slate).is_empty() }
}
