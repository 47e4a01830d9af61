// The routes and regions that show why a slate is flawed.
import ./floors { is_at_most }
import ./grid { Direction, Grid }
import ./puzzle { Puzzle, Shade }
import ./survey { beyond, is_best_way, is_swim }

// A route ends at an exit, or at a marker that gives its distance. Its `steps` go all the way to
// the open air, so they include that distance.
pub data Route { cells: List<Int>, steps: Int }

// The most that each cell's distance could turn out to be, going by the water that's shaded.
pub fn find_ceilings(puzzle: Puzzle, slate: [Shade]) -> List<Int?> {
  var ceilings = List<Int?>.filled_by(slate.size, cell => puzzle.given_distance(cell))
  var waiting = puzzle.grid.cells_where(cell => ceilings[cell] is not none), at = 0
  while waiting.get(at) is some(cell) {
    at += 1
    ceiling = 1 + (ceilings[cell] else panic("a cell was queued without a ceiling"))
    for direction in Direction.all {
      next = puzzle.grid.step(cell, direction) else continue
      if slate[next] != :water or is_at_most(ceilings[next], ceiling) { continue }
      ceilings[next] = ceiling
      waiting.push(next)
    }
  }

  ceilings
}

// The shortest route from `start` that sets off in one direction and stays in shaded water. It's
// none if that would only turn round and come back through `start`.
pub fn sure_swim(
  puzzle: Puzzle,
  slate: [Shade],
  ceilings: [Int?],
  start: Int,
  first_way: Direction,
) -> Route? {
  require slate.size == puzzle.grid.size
  claim if result is some(swim) { is_sure_swim(puzzle, slate, start, first_way, swim) }

  grid = puzzle.grid
  var cells: List<Int> = [start], way = first_way
  loop {
    invariant if cells.size == 1 {
      way == first_way
    } else {
      grid.step(start, first_way) == cells[1] and is_swim(grid, slate, cells[1..])
    }

    cell = try grid.step(cells[cells.size - 1], way)
    if slate[cell] != :water or cell == start { return none }
    cells.push(cell)
    if puzzle.given_distance(cell) is some(left) and ceilings[cell] == left {
      return Route { cells, steps: cells.size - 1 + left }
    }

    way = try Direction.all.first_where(next_way => is_best_way(grid, ceilings, cell, next_way))
  }
}

pub spec fn is_sure_swim(
  puzzle: Puzzle,
  slate: [Shade],
  start: Int,
  way: Direction,
  swim: Route,
) -> Bool {
  cells = swim.cells
  slate.size == puzzle.grid.size
    and cells.size >= 2
    and cells[0] == start
    and puzzle.grid.step(start, way) == cells[1]
    and is_swim(puzzle.grid, slate, cells[1..])
    and puzzle.given_distance(cells[cells.size - 1]) == swim.steps - (cells.size - 1)
}

// The route that gives `start` its floor: the best that it can hope for, if all goes its way.
pub fn best_hope(puzzle: Puzzle, floors: [Int?], start: Int) -> Route {
  var cells: List<Int> = [start], cell = start
  while floors[cell] != puzzle.given_distance(cell) {
    way = Direction.all.first_where(
      way => puzzle.allows(cell, way) and is_best_way(puzzle.grid, floors, cell, way)
    ) else panic("a floor has nothing under it")
    cell = puzzle.grid.step(cell, way) else panic("a best way leaves the slate")
    cells.push(cell)
  }

  Route { cells, steps: floors[start] else panic("the cell has no floor") }
}

// The open cells that are joined to `start` and that have no floor either.
pub fn pocket_round(grid: Grid, slate: [Shade], floors: [Int?], start: Int) -> List<Int> {
  require grid.has(start)
  claim every cell in result { grid.has(cell) }

  var pocket: List<Int> = [start], at = 0
  while pocket.get(at) is some(cell) {
    at += 1
    for next in grid.neighbors(cell) {
      if slate[next] != :rock and floors[next] is none and not pocket.has(next) {
        pocket.push(next)
      }
    }
  }

  pocket
}

// Whether a cell of a pocket is beside an open cell that's outside it.
pub fn is_mouth(grid: Grid, slate: [Shade], pocket: [Int], cell: Int) -> Bool {
  grid.neighbors(cell).any(next => slate[next] != :rock and not pocket.has(next))
}
