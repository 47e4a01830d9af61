import codec
import sha256 { sha256 }
import ./judge { is_solution }
import ./notation { write_puzzle }
import ./samples { all_solutions, puzzle_of }

fn check_cave(cave: Cave, plan: Plan) {
  puzzle = cave.puzzle
  markers = puzzle.marker_cells()
  expect puzzle.grid == plan.grid and is_solution(puzzle, cave.solution)
  expect reason_out(puzzle, max_effort: plan.max_effort) == cave.solution
  expect count_loops(plan.grid, cave.solution) >= plan.loops
  expect is_one_system(plan.grid, cave.solution)
  expect 2 <= puzzle.exit_cells().size <= plan.exits
  expect puzzle.exit_cells().all(exit => plan.grid.outward(exit) is not none)

  // The markers are scattered, and there's at least one of each kind.
  expect markers.size * 2 < plan.grid.size
  expect markers.any(cell => leads_away(puzzle, cell))
  expect markers.any(cell => puzzle.marker(cell)?.tied_way is not none)
  expect markers.any(cell => puzzle.given_distance(cell) is not none)
}

test "a new cave of any grade has all that the game promises" {
  set_time_limit(120s)
  plan = plan_for(each(Grade.all))
  check_cave(chart(plan, each(0, 7, 20270109)), plan)
}

test "a small cave has no other solution, if every shading is tried" {
  set_time_limit(120s)
  plan = Plan { grid: Grid(5, 4), exits: 2, loops: 1, max_effort: 99, numbered: 0.0 }
  cave = chart(plan, each(0..4))
  expect all_solutions(cave.puzzle, cave.puzzle.fresh_slate()) == [cave.solution]
}

// Links and saved slates name a cave by its seed, so a change here would spoil them.
test "a seed always gives the same cave" {
  expected = """
    .    .    .    .    .    <
    E    .    ^v   ><5  v4   .
    .    .    .    .    .    v
    .    ^3   .    v9   .    .
    .    .    .    .    .    E
    >6   ^5   .    .    .    ^
    """
  expect write_puzzle(chart(plan_for(:cavern), 1).puzzle) == expected
}

test "a seed always gives the same sump" {
  expected = """
    .    .    .    .    .    .    v2   .
    ^11  .    .    .    ^v   .    .    E
    .    .    ^v   .    .    .    .    .
    .    .    .    >v6  .    .    .    .
    ^14  .    .    .    .    v9   .    ^5
    .    .    <3   .    .    .    .    .
    E    .    .    .    v    .    ><8  .
    .    ^    .    .    .    .    ^9   .
    """
  expect write_puzzle(chart(plan_for(:sump), 1).puzzle) == expected
}

test "a seed always gives the same labyrinth" {
  set_time_limit(120s)
  expected = """
    v9   .    E    .    .    <    .    .    .    <8
    .    .    .    .    .    .    .    .    .    .
    .    .    .    .    .    .    .    .    .    E
    .    .    .    .    <8   .    .    .    .    .
    .    .    .    .    .    .    .    ^>   >    .
    .    .    .    ><13 .    ^v   .    .    .    .
    .    .    v    .    .    .    .    .    .    .
    E    .    .    .    .    .    <    .    .    ^9
    .    .    .    .    .    .    .    .    .    .
    .    <3   .    .    .    .    .    ><   ^12  .
    """
  expect write_puzzle(chart(plan_for(:labyrinth), 1).puzzle) == expected
}

// A digest of the caves from the first `count` seeds, and from the largest that a link can have.
fn fingerprint(grade: Grade, count: Int) -> Text {
  seeds = List.filled_by(count, seed => seed) + [Int(u32.max_value())]
  caves = seeds.map(seed => write_puzzle(chart(plan_for(grade), seed).puzzle))
  codec.hex(sha256(caves.join("\n\n"))[..8])
}

// A small change, such as one more step of effort for a rare flaw, leaves most caves as they were.
test "many more seeds give the caves that they always have" {
  set_time_limit(120s)
  (grade, count, expected) = each(
    (Grade.cavern, 60, "a9b663acdf8d6830"),
    (Grade.sump, 30, "02f2c6672e5fae65"),
    (Grade.labyrinth, 12, "ec2eda963bbbf0bd"),
  )
  expect fingerprint(grade, count) == expected
}

// Few labyrinths need a flaw at their very limit, so the seeds above wouldn't show that it had
// moved.
expect Grade.all.map(grade => plan_for(grade).max_effort) == [6, 10, 18]

test "an arrow leads away if it points farther from every exit" {
  puzzle = puzzle_of("E < v .\n. >v . .")
  expect puzzle.marker_cells().filter(cell => leads_away(puzzle, cell)) == [2]
}
