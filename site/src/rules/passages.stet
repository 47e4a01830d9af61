// How a cave's passages join up.
import ./grid { Grid, steps_go_straight }
import ./puzzle { Puzzle, Shade }
import ./survey {
  Swim, are_joined, is_survey, is_swim, measure, measured_water_gets_out, swim_shares_fate,
}

part proofs/passages

// A loop is a passage that goes right round some rock, so there's one for each island: a body of
// rock that doesn't reach the slate's edge. A diver can't squeeze between two rocks that touch at a
// corner, so those are one body.
pub fn count_loops(grid: Grid, slate: [Shade]) -> Int {
  require slate.size == grid.size
  claim result == count_islands(grid, slate, slate.size)
  claim never panics
  claim terminates

  var is_seen = List.filled(slate.size, false), islands = 0
  for cell, shade in slate {
    // Each body is gathered whole from its first cell, so none is counted twice.
    invariant 0 <= islands <= cell and islands == count_islands(grid, slate, cell)
    invariant is_seen_up_to(grid, slate, is_seen, cell)

    prove if shade == :water or is_seen[cell] { not begins_island(grid, slate, cell) }
    if shade == :water or is_seen[cell] { continue }
    spec before = is_seen
    body = gather_rock(grid, slate, cell, edit is_seen)
    proof body_is_whole(grid, slate, cell, body, before, is_seen)
    if body.all(rock => grid.outward(rock) is none) { islands += 1 }
  }

  islands
}

// Each island is counted at its first cell, if that's before `end`.
pub spec fn count_islands(grid: Grid, slate: [Shade], end: Int) -> Int {
  range_list(0, end).count(cell => begins_island(grid, slate, cell))
}

// The cell is the first of some rocks that are clear of the edge, and have only water round them.
pub spec fn begins_island(grid: Grid, slate: [Shade], cell: Int) -> Bool {
  any rocks: List<Int> {
    rocks.has(cell)
      and is_whole(grid, slate, rocks)
      and every rock in rocks { rock >= cell and grid.is_inland(rock) }
  }
}

// None of these is water, and they have all the rock that touches them.
pub spec fn is_whole(grid: Grid, slate: [Shade], rocks: [Int]) -> Bool {
  slate.size == grid.size and every rock in rocks {
    grid.has(rock) and slate[rock] != :water and every other in 0..grid.size {
      if are_touching(grid, rock, other) and slate[other] != :water { rocks.has(other) }
    }
  }
}

// They share a side or a corner.
pub spec fn are_touching(grid: Grid, first: Int, second: Int) -> Bool {
  grid.has(first)
    and grid.has(second)
    and -1 <= grid.column(first) - grid.column(second) <= 1
    and -1 <= grid.row(first) - grid.row(second) <= 1
}

fn gather_rock(grid: Grid, slate: [Shade], start: Int, edit is_seen: [Bool]) -> List<Int> {
  proved require is_seen.size == grid.size and slate.size == grid.size
  proved require grid.has(start) and slate[start] != :water and not is_seen[start]
  claim is_gathering(grid, slate, start, result, old is_seen, is_seen)
  claim every rock in result { is_seen_round(grid, slate, is_seen, rock) }
  claim never panics
  claim terminates

  var body: List<Int> = [start], at = 0
  is_seen[start] = true
  while body.get(at) is some(cell) {
    invariant is_gathering(grid, slate, start, body, old is_seen, is_seen)
    decreases is_seen.count(it => not it) + body.size - at

    spec unseen = is_seen.count(it => not it) + body.size
    spec known = body
    at += 1
    for next in touching(grid, cell) {
      invariant body.starts_with(known) and is_seen.count(it => not it) + body.size == unseen

      if slate[next] == :water or is_seen[next] { continue }
      is_seen[next] = true
      body.push(next)
    }
  }

  body
}

fn touching(grid: Grid, cell: Int) -> List<Int> {
  require grid.has(cell)
  claim every other in result { are_touching(grid, cell, other) }
  claim every other in 0..grid.size {
    if are_touching(grid, cell, other) { result.has(other) }
  }

  var cells = List<Int>()
  for down in -1..2 {
    for across in -1..2 {
      cells.push(grid.cell_at(grid.column(cell) + across, grid.row(cell) + down) else continue)
    }
  }

  cells
}

// Whether a diver can swim between any two cells of water without surfacing.
pub fn is_one_system(grid: Grid, slate: [Shade]) -> Bool {
  require slate.size == grid.size
  claim if result { is_joined_up(grid, slate) }

  start = slate.find(:water) else return true
  hub = Puzzle.with_exits(grid, [start])
  distances = measure(hub, slate)
  prove every cell, distance in distances {
    distance is none or are_joined(grid, slate, cell, start)
  } by {
    if distance is not none { measured_water_gets_out(hub, slate, distances, cell) }
  }

  grid.cells_where(cell => slate[cell] == :water and distances[cell] is none).is_empty()
}

// There's a cell that all the water can swim to.
pub spec fn is_joined_up(grid: Grid, slate: [Shade]) -> Bool {
  any hub in 0..slate.size {
    every cell, shade in slate { shade != :water or are_joined(grid, slate, cell, hub) }
  }
}

// If any water is joined to an exit, all of it is.
pub proof fn joined_water_shares_fate(puzzle: Puzzle, slate: [Shade], distances: [Int?]) {
  require is_survey(puzzle, slate, distances) and is_joined_up(puzzle.grid, slate)
  claim every cell, shade in slate {
    if shade == :water and distances[cell] is none {
      every distance in distances { distance is none }
    }
  }

  prove every swim: Swim {
    if is_swim(puzzle.grid, slate, swim.cells) {
      (distances[swim.cells[0]] is none) == (distances[swim.end()] is none)
    }
  } by {
    swim_shares_fate(puzzle, slate, distances, swim.cells)
  }
}

// The cell just north of an island's first is water.
pub proof fn loop_has_water(grid: Grid, slate: [Shade]) {
  require count_islands(grid, slate, slate.size) >= 1
  claim slate.has(:water)

  prove every cell in 0..slate.size {
    if begins_island(grid, slate, cell) { slate.has(:water) }
  } by {
    prove grid.is_inland(cell)
    steps_go_straight(grid, cell)
    prove slate[cell - grid.width] == :water
  }
}
