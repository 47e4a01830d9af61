// The least that each cell's distance could turn out to be, however a half-shaded slate is
// finished. It hopes that every unshaded cell is water, but it still obeys the markers.
import ./grid { Direction, steps_reverse }
import ./judge { is_solution }
import ./puzzle { Puzzle, Shade, keeps }
import ./survey { beyond, is_best_way, is_survey, measure }

part proofs/floors

// A floor is none where water couldn't reach an exit at all.
pub type Floors = List<Int?>

// Whether `finished` is a solution that keeps all that's shaded on `slate`.
pub spec fn completes(puzzle: Puzzle, slate: [Shade], finished: [Shade]) -> Bool {
  is_solution(puzzle, finished) and keeps(slate, finished)
}

// Whether a diver at `cell` could hope to be out within `steps`, if every unshaded cell were water.
// She has to leave a marker by its arrow, and can't beat its number. Both ways of a double arrow
// have to get her out in time.
pub spec fn can_hope(puzzle: Puzzle, slate: [Shade], cell: Int, steps: Int) -> Bool {
  decreases max(steps + 1, 0)

  if steps < 0 or not 0 <= cell < puzzle.grid.size or slate.get(cell) == Shade.rock { return false }
  match puzzle.clues[cell] {
    :exit => true
    :blank => any way: Direction {
      puzzle.grid.step(cell, way) is some(next) and can_hope(puzzle, slate, next, steps - 1)
    }
    :marker(marker) => steps >= (marker.distance else 0) and every way: Direction {
      if marker.points(way) {
        puzzle.grid.step(cell, way) is some(next) and can_hope(puzzle, slate, next, steps - 1)
      }
    }
  }
}

pub spec fn has_hope(puzzle: Puzzle, slate: [Shade], cell: Int) -> Bool {
  any steps: Int { can_hope(puzzle, slate, cell, steps) }
}

// A cell's floor is the fewest steps that can be hoped for, and it's none if no number would do.
pub proof fn floor_is_best_hope(
  puzzle: Puzzle,
  slate: [Shade],
  floors: [Int?],
  cell: Int,
  steps: Int,
) {
  require are_floors(puzzle, slate, floors) and puzzle.grid.has(cell)
  claim can_hope(puzzle, slate, cell, steps) == (floors[cell] is some(floor) and floor <= steps)
  decreases max(steps + 1, 0)

  if steps < 0 { return }
  prove every way: Direction {
    if puzzle.grid.step(cell, way) is some(next) {
      can_hope(puzzle, slate, next, steps - 1)
        == (floors[next] is some(floor) and floor <= steps - 1)
    }
  } by {
    if puzzle.grid.step(cell, way) is some(next) {
      floor_is_best_hope(puzzle, slate, floors, next, steps - 1)
    }
  }
}

pub proof fn floors_are_hopes(puzzle: Puzzle, slate: [Shade], floors: [Int?]) {
  require are_floors(puzzle, slate, floors)
  claim every cell in 0..slate.size { has_hope(puzzle, slate, cell) == (floors[cell] is not none) }

  prove every cell in 0..slate.size {
    has_hope(puzzle, slate, cell) == (floors[cell] is not none)
  } by {
    floor_is_best_hope(puzzle, slate, floors, cell, floors[cell] else 0)
  }
}

// Each floor is just what its neighbors make it.
pub spec fn are_floors(puzzle: Puzzle, slate: [Shade], floors: [Int?]) -> Bool {
  is_settled_but_for(puzzle, slate, floors, [])
    and are_supported(puzzle, slate, floors)
    and are_small(floors)
}

// Adding a step to any of these can't overflow.
pub spec fn are_small(distances: [Int?]) -> Bool {
  every distance in distances { 0 <= (distance else 0) <= Size.largest() + distances.size }
}

pub fn find_floors(puzzle: Puzzle, slate: [Shade]) -> Floors {
  require slate.size == puzzle.grid.size
  claim are_floors(puzzle, slate, result)
  claim never panics
  claim terminates

  var floors = List<Int?>.filled(slate.size, none), waiting = puzzle.exit_cells(), next = 0
  while next < waiting.size {
    invariant 0 <= next <= waiting.size
      and is_settled_but_for(puzzle, slate, floors, waiting[next..])
    invariant are_bounded(floors)
    decreases (floors.count(it => it is none), floors.sum(it => it else 0), waiting.size - next)

    cell = waiting[next]
    next += 1
    if slate[cell] == :rock { continue }
    floor = floor_from_neighbors(puzzle, floors, cell) else continue
    if is_at_most(floors[cell], floor) { continue }

    spec before = floors
    spec waited = waiting[next - 1..]
    floors[cell] = floor
    waiting.extend(puzzle.grid.neighbors(cell))
    proof stays_settled(puzzle, slate, before, waited, floors, waiting[next..])
    proof stays_supported(puzzle, slate, before, floors, cell)
  }

  floors
}

pub fn is_at_most(floor: Int?, limit: Int) -> Bool { floor is some(known) and known <= limit }

pub fn floor_from_neighbors(puzzle: Puzzle, floors: [Int?], cell: Int) -> Int? {
  grid = puzzle.grid
  match puzzle.clues[cell] {
    :exit => 0
    :blank => {
      across = lower(beyond(grid, floors, cell, :east), beyond(grid, floors, cell, :west))
      along = lower(beyond(grid, floors, cell, :north), beyond(grid, floors, cell, :south))
      1 + try lower(across, along)
    }
    // A double arrow's ways tie, so the marker is as far away as the worse of them.
    :marker(marker) => {
      first = try beyond(grid, floors, cell, marker.way)
      second = try beyond(grid, floors, cell, marker.tied_way else marker.way)
      max(1 + max(first, second), marker.distance else 0)
    }
  }
}

fn lower(first: Int?, second: Int?) -> Int? {
  known = first else return second
  min(known, second else known)
}

// Apart from the cells that are `waiting`, no floor is higher than its neighbors make it.
pub spec fn is_settled_but_for(
  puzzle: Puzzle,
  slate: [Shade],
  floors: [Int?],
  waiting: [Int],
) -> Bool {
  slate.size == puzzle.grid.size
    and floors.size == slate.size
    and (every cell in waiting { puzzle.grid.has(cell) })
    and (every cell in 0..slate.size {
      is_settled(puzzle, slate, floors, cell) or waiting.has(cell)
    })
}

pub spec fn is_settled(puzzle: Puzzle, slate: [Shade], floors: [Int?], cell: Int) -> Bool {
  if slate[cell] != :rock and floor_from_neighbors(puzzle, floors, cell) is some(floor) {
    is_at_most(floors[cell], floor)
  } else {
    true
  }
}

// No rock has a floor, and no floor is lower than its neighbors make it.
pub spec fn are_supported(puzzle: Puzzle, slate: [Shade], floors: [Int?]) -> Bool {
  slate.size == puzzle.grid.size and floors.size == slate.size and every cell in 0..slate.size {
    if floors[cell] is some(floor) {
      floor >= 0
        and slate[cell] != :rock
        and is_at_most(floor_from_neighbors(puzzle, floors, cell), floor)
    }
  }
}

// However the slate is finished, no water is nearer an exit than its floor.
pub proof fn floor_holds(
  puzzle: Puzzle,
  slate: [Shade],
  floors: [Int?],
  finished: [Shade],
  distances: [Int?],
  cell: Int,
  distance: Int,
) {
  require is_settled_but_for(puzzle, slate, floors, []) and completes(puzzle, slate, finished)
  require distances == measure(puzzle, finished)
  require puzzle.grid.has(cell) and distances[cell] == distance
  claim is_at_most(floors[cell], distance)
  decreases distance

  prove every way: Direction {
    if is_best_way(puzzle.grid, distances, cell, way)
        and puzzle.grid.step(cell, way) is some(next) {
      is_at_most(floors[next], distance - 1)
    }
  } by {
    if puzzle.grid.step(cell, way) is some(next) {
      floor_holds(puzzle, slate, floors, finished, distances, next, distance - 1)
    }
  }
}

// If every open cell is flooded, a cell that has a floor is at most that far from an exit.
pub proof fn floor_leads_out(
  puzzle: Puzzle,
  slate: [Shade],
  floors: [Int?],
  flooded: [Shade],
  distances: [Int?],
  cell: Int,
) {
  require are_floors(puzzle, slate, floors) and is_survey(puzzle, flooded, distances)
  require every other, shade in slate { shade == :rock or flooded[other] == :water }
  require puzzle.grid.has(cell)
  claim if floors[cell] is some(floor) { is_at_most(distances[cell], floor) }
  decreases floors[cell] else 0

  floor = floors[cell] else return
  if puzzle.is_exit(cell) { return }

  prove every way: Direction {
    if puzzle.grid.step(cell, way) is some(next) and is_at_most(floors[next], floor - 1) {
      is_at_most(distances[cell], floor)
    }
  } by {
    if puzzle.grid.step(cell, way) is some(next) {
      floor_leads_out(puzzle, slate, floors, flooded, distances, next)
    }
  }
}

// Shading more cells never gives a diver more hope.
pub proof fn hope_only_fades(
  puzzle: Puzzle,
  slate: [Shade],
  later: [Shade],
  cell: Int,
  steps: Int,
) {
  require keeps(slate, later)
  claim if can_hope(puzzle, later, cell, steps) { can_hope(puzzle, slate, cell, steps) }
  decreases max(steps + 1, 0)

  if steps < 0 { return }
  prove every way: Direction {
    if puzzle.grid.step(cell, way) is some(next) and can_hope(puzzle, later, next, steps - 1) {
      can_hope(puzzle, slate, next, steps - 1)
    }
  } by {
    if puzzle.grid.step(cell, way) is some(next) {
      hope_only_fades(puzzle, slate, later, next, steps - 1)
    }
  }
}
