import ./judge { is_solution }
import ./notation { write_puzzle }
import ./samples { all_solutions, puzzle_of }

fn check_cave(cave: Cave, plan: Plan) {
  puzzle = cave.puzzle
  markers = puzzle.marker_cells()
  expect puzzle.grid == plan.grid and is_solution(puzzle, cave.solution)
  expect reason_out(puzzle, max_effort: plan.max_effort) == cave.solution
  expect count_loops(plan.grid, cave.solution) >= plan.loops
  expect is_one_system(plan.grid, cave.solution)
  expect 2 <= puzzle.exit_cells().size <= plan.exits
  expect puzzle.exit_cells().all(exit => plan.grid.outward(exit) is not none)

  // The markers are scattered, and there's at least one of each kind.
  expect markers.size * 2 < plan.grid.size
  expect markers.any(cell => leads_away(puzzle, cell))
  expect markers.any(cell => puzzle.marker(cell)?.tied_way is not none)
  expect markers.any(cell => puzzle.given_distance(cell) is not none)
}

test "a new cave of any grade has all that the game promises" {
  set_time_limit(120s)
  plan = plan_for(each(Grade.all))
  check_cave(chart(plan, each(0, 7, 20270109)), plan)
}

test "a small cave has no other solution, if every shading is tried" {
  set_time_limit(120s)
  plan = Plan { grid: Grid(5, 4), exits: 2, loops: 1, max_effort: 99, numbered: 0.0 }
  cave = chart(plan, each(0..4))
  expect all_solutions(cave.puzzle, cave.puzzle.fresh_slate()) == [cave.solution]
}

// Links and saved slates name a cave by its seed, so a change here would spoil them.
test "a seed always gives the same cave" {
  expected = """
    .    .    .    .    .    <
    E    .    ^v   ><5  v4   .
    .    .    .    .    .    v
    .    ^3   .    v9   .    .
    .    .    .    .    .    E
    >6   ^5   .    .    .    ^
    """
  expect write_puzzle(chart(plan_for(:cavern), 1).puzzle) == expected
}

test "an arrow leads away if it points farther from every exit" {
  puzzle = puzzle_of("E < v .\n. >v . .")
  expect puzzle.marker_cells().filter(cell => leads_away(puzzle, cell)) == [2]
}
