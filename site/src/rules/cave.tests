import random
import ./grid { Grid }
import ./samples { add_markers, all_solutions, puzzle_of, random_map, slate_of }

test "a ring is reasoned out from its markers" {
  puzzle = puzzle_of("E . .\n. . ^\n. < ^<")
  cave = Cave.of(puzzle) else panic("the ring was refused")
  expect cave.solution == slate_of("~~~ ~#~ ~~~")
  expect all_solutions(puzzle, puzzle.fresh_slate()) == [cave.solution]
}

test "a limit on effort leaves the harder cells unshaded" {
  expect reason_out(puzzle_of("E . .\n. . ^\n. < ^<"), max_effort: 0) == slate_of("~.~ ..~ ~~~")
}

test "a puzzle that has two solutions isn't a cave" {
  puzzle = puzzle_of("E . < .")
  expect all_solutions(puzzle, puzzle.fresh_slate()).size == 2
  expect reason_out(puzzle) == slate_of("~~~.")
  expect Cave.of(puzzle) is none
}

test "nor is one that has no solution, or no loop" {
  expect Cave.of(puzzle_of(each("E . <3", "E . <2"))) is none
}

test "nor is one whose water is in two parts" {
  puzzle = puzzle_of("E . < . E\n. . ^ . E\n. < ^< . E")
  expect is_solution(puzzle, reason_out(puzzle))
    and count_loops(puzzle.grid, reason_out(puzzle)) == 1
  expect Cave.of(puzzle) is none
}

test "whatever is reasoned out is so in every solution" (seed: u32) {
  var rng = random.new(seed)
  (bare, map) = random_map(edit rng, Grid(4, 3))
  var puzzle = bare
  add_markers(edit rng, edit puzzle, map)
  reasoned = reason_out(puzzle)
  for solution in all_solutions(puzzle, puzzle.fresh_slate()) {
    for cell, shade in reasoned { expect shade == :unshaded or shade == solution[cell] }
  }
}
