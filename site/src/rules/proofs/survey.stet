// Why the flood in `measure` gives a true survey.
part of survey

// The only change is that some unmeasured water beside `cell` has been reached, at `distance`.
spec fn has_spread(
  grid: Grid,
  slate: [Shade],
  cell: Int,
  distance: Int,
  before: [Int?],
  reached_before: [Int],
  after: [Int?],
  reached: [Int],
) -> Bool {
  slate.size == grid.size
    and before.size == grid.size
    and after.size == grid.size
    and unmeasured(after) + reached.size == unmeasured(before) + reached_before.size
    and (every other in 0..grid.size {
      after[other] == before[other]
        or (before[other] is none
          and after[other] == distance
          and slate[other] == :water
          and are_adjacent(grid, cell, other)
          and reached.has(other))
    })
    and (every other in reached_before { reached.has(other) })
    and (every other in reached {
      reached_before.has(other) or (grid.has(other) and after[other] == distance)
    })
}

spec fn unmeasured(distances: [Int?]) -> Int { distances.count(distance => distance is none) }

spec fn are_at(distances: [Int?], cells: [Int], distance: Int) -> Bool {
  every cell in cells { 0 <= cell < distances.size and distances[cell] == distance }
}

// The flood has got `steps` from the exits. It has yet to spread from the cells that are `waiting`
// there, and from those that it has `reached` one step farther on.
spec fn is_flooded(
  puzzle: Puzzle,
  slate: [Shade],
  distances: [Int?],
  steps: Int,
  waiting: [Int],
  reached: [Int],
) -> Bool {
  slate.size == puzzle.grid.size
    and distances.size == slate.size
    and are_at(distances, waiting, steps)
    and are_at(distances, reached, steps + 1)
    and (every cell in 0..slate.size { is_earned(puzzle, slate, distances, cell) })
    and (every cell in 0..slate.size {
      if distances[cell] is some(distance) { distance <= steps + 1 }
    })
    and (every cell in 0..slate.size {
      is_passed_on(puzzle.grid, slate, distances, cell) or waiting.has(cell) or reached.has(cell)
    })
}

proof fn stays_flooded(
  puzzle: Puzzle,
  slate: [Shade],
  steps: Int,
  waiting: [Int],
  before: [Int?],
  reached_before: [Int],
  after: [Int?],
  reached: [Int],
) {
  require steps >= 0 and waiting.size > 0
  require is_flooded(puzzle, slate, before, steps, waiting, reached_before)
  require has_spread(
    puzzle.grid,
    slate,
    waiting[0],
    steps + 1,
    before,
    reached_before,
    after,
    reached,
  )
  require is_measured_toward(puzzle.grid, slate, after, waiting[0], Direction.all)

  claim is_flooded(puzzle, slate, after, steps, waiting[1..], reached)

  prove every direction: Direction {
    if puzzle.grid.step(waiting[0], direction) is some(next) and after[next] != before[next] {
      is_best_way(puzzle.grid, after, next, opposite(direction))
    }
  } by {
    steps_reverse(puzzle.grid, waiting[0], direction)
  }
}

// Whether all the water that's one step from `cell` in these directions has been measured.
spec fn is_measured_toward(
  grid: Grid,
  slate: [Shade],
  distances: [Int?],
  cell: Int,
  directions: [Direction],
) -> Bool {
  every direction in directions {
    if grid.step(cell, direction) is some(next) and slate[next] == :water {
      distances[next] is not none
    }
  }
}

proof fn joins_its_ends(grid: Grid, slate: [Shade], swim: Swim) {
  require is_swim(grid, slate, swim.cells)
  claim are_joined(grid, slate, swim.cells[0], swim.end())
}
