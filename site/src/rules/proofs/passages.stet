// Why `count_loops` comes to each body of rock once, at its first cell.
part of passages

// What's been seen is the bodies that begin before `end`.
spec fn is_seen_up_to(grid: Grid, slate: [Shade], is_seen: [Bool], end: Int) -> Bool {
  slate.size == grid.size and is_seen.size == grid.size and every cell in 0..grid.size {
    if is_seen[cell] {
      slate[cell] != :water
        and is_seen_round(grid, slate, is_seen, cell)
        and begins_before(grid, slate, cell, end)
    } else {
      slate[cell] == :water or cell >= end
    }
  }
}

spec fn begins_before(grid: Grid, slate: [Shade], cell: Int, end: Int) -> Bool {
  any start in 0..end { are_one_body(grid, slate, start, cell) }
}

spec fn are_one_body(grid: Grid, slate: [Shade], first: Int, second: Int) -> Bool {
  every rocks: List<Int> {
    if is_whole(grid, slate, rocks) { rocks.has(first) == rocks.has(second) }
  }
}

spec fn is_seen_round(grid: Grid, slate: [Shade], is_seen: [Bool], cell: Int) -> Bool {
  slate.size == grid.size and is_seen.size == grid.size and every other in 0..grid.size {
    if are_touching(grid, cell, other) and slate[other] != :water { is_seen[other] }
  }
}

// All that's newly seen is `body`, which is rock that's joined to `start`.
spec fn is_gathering(
  grid: Grid,
  slate: [Shade],
  start: Int,
  body: [Int],
  before: [Bool],
  after: [Bool],
) -> Bool {
  slate.size == grid.size
    and before.size == grid.size
    and after.size == grid.size
    and body.has(start)
    and (every rock in body {
      grid.has(rock)
        and slate[rock] != :water
        and not before[rock]
        and are_one_body(grid, slate, start, rock)
    })
    and (every cell in 0..grid.size { after[cell] == (before[cell] or body.has(cell)) })
}

proof fn body_is_whole(
  grid: Grid,
  slate: [Shade],
  start: Int,
  body: List<Int>,
  before: [Bool],
  after: [Bool],
) {
  require is_seen_up_to(grid, slate, before, start)
    and is_gathering(grid, slate, start, body, before, after)
  require every rock in body { is_seen_round(grid, slate, after, rock) }
  claim is_seen_up_to(grid, slate, after, start + 1)
  claim begins_island(grid, slate, start) == every rock in body { grid.is_inland(rock) }
}
