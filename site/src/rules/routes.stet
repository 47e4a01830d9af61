// The routes and regions that show why a slate is flawed.
import ./floors { are_bounded, are_floors, are_small, can_hope, floor_is_best_hope, is_at_most }
import ./grid { Direction, Grid }
import ./puzzle { Puzzle, Shade, fits }
import ./survey { are_adjacent, beyond, is_best_way, is_passed_on, is_swim, neighbors_are_mutual }

part proofs/routes

// A route ends at an exit, or at a marker that gives its distance. Its `steps` go all the way to
// the open air, so they include that distance.
pub data Route { cells: List<Int>, steps: Int }

// The most that each cell's distance could turn out to be, going by the water that's shaded.
pub fn find_ceilings(puzzle: Puzzle, slate: [Shade]) -> List<Int?> {
  require slate.size == puzzle.grid.size
  claim are_ceilings(puzzle, slate, result)
  claim never panics
  claim terminates

  var ceilings = List<Int?>.filled_by(slate.size, cell => puzzle.given_distance(cell))
  var waiting = puzzle.grid.cells_where(cell => ceilings[cell] is not none), at = 0
  while at < waiting.size {
    invariant 0 <= at <= waiting.size
      and are_ceilings_but_for(puzzle, slate, ceilings, waiting[at..])
    decreases (ceilings.count(it => it is none), ceilings.sum(it => it else 0), waiting.size - at)

    at += 1
    pass_on(puzzle, slate, edit ceilings, edit waiting, at)
  }

  ceilings
}

// Lowers the ceilings of the water round the cell that's waiting just before `at`.
fn pass_on(
  puzzle: Puzzle,
  slate: [Shade],
  edit ceilings: List<Int?>,
  edit waiting: List<Int>,
  at: Int,
) {
  proved require 1 <= at <= waiting.size
    and are_ceilings_but_for(puzzle, slate, ceilings, waiting[at - 1..])
  claim at <= waiting.size and are_ceilings_but_for(puzzle, slate, ceilings, waiting[at..])
  claim is_lower(ceilings, old ceilings) or (ceilings == old ceilings and waiting == old waiting)
  claim never panics

  cell = waiting[at - 1]
  prove waiting[at - 1..].has(cell)
  ceiling = 1 + (ceilings[cell] else panic("a cell was queued without a ceiling"))
  for tried, direction in Direction.all {
    invariant at <= waiting.size and waiting[at - 1] == cell and ceilings[cell] == ceiling - 1
    invariant are_ceilings_but_for(puzzle, slate, ceilings, waiting[at - 1..])
    invariant is_capped_toward(puzzle.grid, slate, ceilings, cell, Direction.all[..tried], ceiling)
    invariant is_lower(ceilings, old ceilings)
      or (ceilings == old ceilings and waiting == old waiting)

    next = puzzle.grid.step(cell, direction) else continue
    if slate[next] != :water or is_at_most(ceilings[next], ceiling) { continue }
    proof stays_capped(puzzle, slate, ceilings, waiting[at - 1..], direction, next, ceiling)
    ceilings[next] = ceiling
    waiting.push(next)
  }
}

pub spec fn are_ceilings(puzzle: Puzzle, slate: [Shade], ceilings: [Int?]) -> Bool {
  slate.size == puzzle.grid.size
    and ceilings.size == slate.size
    and are_small(ceilings)
    and (every cell in 0..slate.size { has_grounds(puzzle, slate, ceilings, cell) })
    and (every cell in 0..slate.size { is_passed_on(puzzle.grid, slate, ceilings, cell) })
}

// A ceiling is the number that's printed on its cell, or is a lower one that came from a neighbor.
pub spec fn has_grounds(puzzle: Puzzle, slate: [Shade], ceilings: [Int?], cell: Int) -> Bool {
  if ceilings[cell] == puzzle.given_distance(cell) { return true }
  ceiling = ceilings[cell] else return false
  slate[cell] == :water
    and ceiling <= (puzzle.given_distance(cell) else ceiling)
    and (any way: Direction {
      beyond(puzzle.grid, ceilings, cell, way) is some(next) and next < ceiling
    })
}

// The shortest route from `start` that sets off in one direction and stays in shaded water. It's
// none if that would only turn round and come back through `start`.
pub fn sure_swim(
  puzzle: Puzzle,
  slate: [Shade],
  ceilings: [Int?],
  start: Int,
  first_way: Direction,
) -> Route? {
  require slate.size == puzzle.grid.size
  proved require are_ceilings(puzzle, slate, ceilings)
  proved require beyond(puzzle.grid, ceilings, start, first_way) is not none
  spec ahead = beyond(puzzle.grid, ceilings, start, first_way) else 0
  claim if result is some(swim) {
    is_sure_swim(puzzle, slate, start, first_way, swim)
      and not swim.cells[1..].has(start)
      and swim.steps == 1 + ahead
  }

  claim if result is none and fits(puzzle, slate) { is_at_most(ceilings[start], ahead - 1) }
  claim never panics
  claim terminates

  grid = puzzle.grid
  var cells: List<Int> = [start], way = first_way
  loop {
    invariant if cells.size == 1 {
      way == first_way
    } else {
      grid.step(start, first_way) == cells[1] and is_swim(grid, slate, cells[1..])
    }

    invariant cells.size >= 1 and cells[0] == start and not cells[1..].has(start)
    invariant beyond(grid, ceilings, cells[cells.size - 1], way) == ahead - (cells.size - 1)
    decreases ahead + 1 - cells.size

    cell = try grid.step(cells[cells.size - 1], way)
    if slate[cell] != :water or cell == start { return none }
    cells.push(cell)
    if puzzle.given_distance(cell) is some(left) and ceilings[cell] == left {
      return Route { cells, steps: cells.size - 1 + left }
    }

    proof ceiling_has_a_way(puzzle, slate, ceilings, cell)
    way = try Direction.all.first_where(next_way => is_best_way(grid, ceilings, cell, next_way))
  }
}

pub spec fn is_sure_swim(
  puzzle: Puzzle,
  slate: [Shade],
  start: Int,
  way: Direction,
  swim: Route,
) -> Bool {
  cells = swim.cells
  slate.size == puzzle.grid.size
    and cells.size >= 2
    and cells[0] == start
    and puzzle.grid.step(start, way) == cells[1]
    and is_swim(puzzle.grid, slate, cells[1..])
    and puzzle.given_distance(cells[cells.size - 1]) == swim.steps - (cells.size - 1)
}

// No swim through shaded water to an exit or a number is shorter than its first cell's ceiling.
pub proof fn ceiling_holds(puzzle: Puzzle, slate: [Shade], ceilings: [Int?], swim: [Int]) {
  require are_ceilings(puzzle, slate, ceilings) and is_swim(puzzle.grid, slate, swim)
  claim if puzzle.given_distance(swim[swim.size - 1]) is some(left) {
    ceilings[swim[0]] is some(ceiling) and ceiling <= swim.size - 1 + left
  }

  if swim.size > 1 {
    ceiling_holds(puzzle, slate, ceilings, swim[1..])
    neighbors_are_mutual(puzzle.grid, swim[0], swim[1])
  }
}

// The route that gives `start` its floor: the best that it can hope for, if all goes its way.
pub fn best_hope(puzzle: Puzzle, slate: [Shade], floors: [Int?], start: Int) -> Route {
  proved require are_floors(puzzle, slate, floors)
    and puzzle.grid.has(start)
    and floors[start] is not none
  claim is_best_hope(puzzle, slate, start, result)
  claim every i, passed in result.cells { floors[passed] == result.steps - i }
  claim never panics
  claim terminates

  spec steps = floors[start] else 0
  var cells: List<Int> = [start], cell = start
  while floors[cell] != puzzle.given_distance(cell) {
    invariant is_open_route(puzzle, slate, cells)
      and cells[0] == start
      and cells[cells.size - 1] == cell
    invariant every i, passed in cells { floors[passed] == steps - i }
    decreases floors[cell] else 0

    way = Direction.all.first_where(
      way => puzzle.allows(cell, way) and is_best_way(puzzle.grid, floors, cell, way)
    ) else panic("a floor has nothing under it")
    cell = puzzle.grid.step(cell, way) else panic("a best way leaves the slate")
    cells.push(cell)
  }

  prove every i, passed in cells { is_least_hope(puzzle, slate, passed, steps - i) } by {
    floor_is_best_hope(puzzle, slate, floors, passed, steps - i)
    floor_is_best_hope(puzzle, slate, floors, passed, steps - i - 1)
  }

  Route { cells, steps: floors[start] else panic("the cell has no floor") }
}

// The route goes from `start` to an exit or a number, and its steps add up. From each of its cells,
// what's left of it is the best that can be hoped for.
pub spec fn is_best_hope(puzzle: Puzzle, slate: [Shade], start: Int, hope: Route) -> Bool {
  cells = hope.cells
  is_open_route(puzzle, slate, cells)
    and cells[0] == start
    and puzzle.given_distance(cells[cells.size - 1]) == hope.steps - (cells.size - 1)
    and (every i, cell in cells { is_least_hope(puzzle, slate, cell, hope.steps - i) })
}

pub spec fn is_least_hope(puzzle: Puzzle, slate: [Shade], cell: Int, steps: Int) -> Bool {
  can_hope(puzzle, slate, cell, steps) and not can_hope(puzzle, slate, cell, steps - 1)
}

// It goes a step at a time, keeps out of rock, and leaves each marker by an arrow.
pub spec fn is_open_route(puzzle: Puzzle, slate: [Shade], cells: [Int]) -> Bool {
  slate.size == puzzle.grid.size
    and cells.size > 0
    and (every cell in cells { 0 <= cell < slate.size and slate[cell] != :rock })
    and (every i in 1..cells.size {
      any way: Direction {
        puzzle.grid.step(cells[i - 1], way) == cells[i]
          and (if puzzle.marker(cells[i - 1]) is some(marker) { marker.points(way) })
      }
    })
}

// The open cells that are joined to `start` and that have no floor either.
pub fn pocket_round(grid: Grid, slate: [Shade], floors: [Int?], start: Int) -> List<Int> {
  require grid.has(start)
  proved require slate.size == grid.size and floors.size == grid.size
  proved require slate[start] != :rock and floors[start] is none
  claim is_pocket(grid, slate, start, result)
  claim every cell in result {
    floors[cell] is none and is_gathered(slate, floors, result, grid.neighbors(cell))
  }

  claim never panics
  claim terminates

  var pocket: List<Int> = [start], at = 0
  while pocket.get(at) is some(cell) {
    invariant is_pocket(grid, slate, start, pocket) and pocket.all_distinct(it => it)
    invariant every found in pocket { floors[found] is none }
    invariant every done in pocket[..at] {
      is_gathered(slate, floors, pocket, grid.neighbors(done))
    }

    decreases grid.size - at

    proof pigeonhole_in_range(pocket, it => it, 0, grid.size)
    at += 1
    for next in grid.neighbors(cell) {
      if slate[next] != :rock and floors[next] is none and not pocket.has(next) {
        pocket.push(next)
      }
    }
  }

  pocket
}

// It's open cells, each of which is joined to `start` through those before it.
pub spec fn is_pocket(grid: Grid, slate: [Shade], start: Int, cells: [Int]) -> Bool {
  slate.size == grid.size
    and cells.size > 0
    and cells[0] == start
    and (every cell in cells { grid.has(cell) and slate[cell] != :rock })
    and (every i in 1..cells.size {
      any j in 0..i { are_adjacent(grid, cells[j], cells[i]) }
    })
}

// The pocket has each of these cells that's open and has no floor.
pub spec fn is_gathered(slate: [Shade], floors: [Int?], pocket: [Int], cells: [Int]) -> Bool {
  every cell in cells {
    slate.get(cell) == Shade.rock or floors.get(cell) is some(some(_)) or pocket.has(cell)
  }
}

// Whether a cell of a pocket is beside an open cell that's outside it.
pub fn is_mouth(grid: Grid, slate: [Shade], pocket: [Int], cell: Int) -> Bool {
  require slate.size == grid.size
  claim result == any way: Direction {
    grid.step(cell, way) is some(next) and slate[next] != :rock and not pocket.has(next)
  }

  grid.neighbors(cell).any(next => slate[next] != :rock and not pocket.has(next))
}
