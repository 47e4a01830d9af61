import ./chart { leads_away }
import ./passages { is_one_system }
import ./samples { all_solutions }

test "every dive has its exits on the edge, a double arrow, and an arrow that leads away" {
  cave = dives[each(0..dives.size)].cave()
  puzzle = cave.puzzle
  expect puzzle.exit_cells().size >= 2
  expect puzzle.exit_cells().all(exit => puzzle.grid.outward(exit) is not none)
  expect puzzle.marker_cells().any(cell => puzzle.marker(cell)?.tied_way is not none)
  expect puzzle.marker_cells().any(cell => leads_away(puzzle, cell))
  expect is_one_system(puzzle.grid, cave.solution)
}

test "the smallest dives have no other solution, if every shading is tried" {
  set_time_limit(120s)
  cave = dives[each(0..3)].cave()
  expect all_solutions(cave.puzzle, cave.puzzle.fresh_slate()) == [cave.solution]
}

test "the advice for Thirty Back is true of its deepest marker" {
  puzzle = dives[7].puzzle
  expect dives[7].name == "Thirty Back" and puzzle.given_distance(6) == 30
  expect puzzle.exit_cells().map(exit => puzzle.grid.gap(6, exit)).min() == 2
}
