// Measuring a map. Only cells that are shaded as water can be swum.
import ./grid { Direction, Grid, opposite, steps_reverse }
import ./puzzle { Puzzle, Shade }

part proofs/survey

// For each cell, the steps to the nearest exit. It's none for a cell that has no swim to one.
pub type Distances = List<Int?>

// The distance of the cell that's one step away.
pub fn beyond(grid: Grid, distances: [Int?], cell: Int, direction: Direction) -> Int? {
  try distances.get(try grid.step(cell, direction))
}

// Whether a step in this direction begins a shortest swim.
pub fn is_best_way(grid: Grid, distances: [Int?], cell: Int, direction: Direction) -> Bool {
  here = distances[cell] else return false
  here > 0 and beyond(grid, distances, cell, direction) == here - 1
}

// What makes a list of distances right, in terms of each cell and its neighbors.
pub spec fn is_survey(puzzle: Puzzle, slate: [Shade], distances: [Int?]) -> Bool {
  slate.size == puzzle.grid.size
    and distances.size == puzzle.grid.size
    and (every cell in 0..puzzle.grid.size { is_earned(puzzle, slate, distances, cell) })
    and (every cell in 0..puzzle.grid.size { is_passed_on(puzzle.grid, slate, distances, cell) })
}

// An exit is 0 steps away, and any other distance is one more than some neighbor's.
pub spec fn is_earned(puzzle: Puzzle, slate: [Shade], distances: [Int?], cell: Int) -> Bool {
  if slate[cell] != :water { return distances[cell] is none }
  if puzzle.is_exit(cell) { return distances[cell] == 0 }
  distances[cell] is none or any way: Direction { is_best_way(puzzle.grid, distances, cell, way) }
}

// Water beside a measured cell is at most one step farther away.
pub spec fn is_passed_on(grid: Grid, slate: [Shade], distances: [Int?], cell: Int) -> Bool {
  here = distances[cell] else return true
  every direction: Direction {
    if grid.step(cell, direction) is some(next) and slate[next] == :water {
      distances[next] is some(there) and there <= here + 1
    }
  }
}

// Floods the water from every exit at once, a step at a time.
pub fn measure(puzzle: Puzzle, slate: [Shade]) -> Distances {
  require slate.size == puzzle.grid.size
  claim is_survey(puzzle, slate, result)
  claim never panics
  claim terminates

  var distances = List<Int?>.filled(slate.size, none), front = List<Int>()
  for cell in 0..slate.size {
    if puzzle.is_exit(cell) and slate[cell] == :water {
      distances[cell] = 0
      front.push(cell)
    }
  }

  var steps = 0
  while not front.is_empty() {
    invariant steps >= 0 and is_flooded(puzzle, slate, distances, steps, front, [])
    invariant steps + unmeasured(distances) + front.size <= 2 * slate.size
    decreases unmeasured(distances) + front.size

    spec left = unmeasured(distances)
    var next_front = List<Int>()
    for at, cell in front {
      invariant is_flooded(puzzle, slate, distances, steps, front[at..], next_front)
      invariant unmeasured(distances) + next_front.size == left

      spec before = distances
      spec reached = next_front
      spread(puzzle.grid, slate, cell, steps + 1, edit distances, edit next_front)
      proof stays_flooded(puzzle, slate, steps, front[at..], before, reached, distances, next_front)
    }

    front = next_front
    steps += 1
  }

  distances
}

// Gives `distance` to each unmeasured cell of water beside `cell`, and adds those to `reached`.
fn spread(
  grid: Grid,
  slate: [Shade],
  cell: Int,
  distance: Int,
  edit distances: Distances,
  edit reached: List<Int>,
) {
  proved require slate.size == grid.size and distances.size == grid.size
  claim has_spread(grid, slate, cell, distance, old distances, old reached, distances, reached)
  claim is_measured_toward(grid, slate, distances, cell, Direction.all)

  for direction in Direction.all {
    next = grid.step(cell, direction) else continue
    if slate[next] == :water and distances[next] is none {
      distances[next] = distance
      reached.push(next)
    }
  }
}

// A swim goes through water, one whole step at a time.
pub spec fn is_swim(grid: Grid, slate: [Shade], cells: [Int]) -> Bool {
  cells.size > 0
    and (every cell in cells { 0 <= cell < slate.size and slate[cell] == :water })
    and (every i in 1..cells.size { are_adjacent(grid, cells[i - 1], cells[i]) })
}

// In a record, a swim can be of any length.
pub spec data Swim { cells: List<Int> }

pub spec fn Swim.end(self) -> Int { @cells[@cells.size - 1] }

pub spec fn are_joined(grid: Grid, slate: [Shade], from: Int, to: Int) -> Bool {
  any swim: Swim {
    is_swim(grid, slate, swim.cells) and swim.cells[0] == from and swim.end() == to
  }
}

pub spec fn are_adjacent(grid: Grid, from: Int, to: Int) -> Bool {
  any direction: Direction { grid.step(from, direction) == to }
}

pub proof fn neighbors_are_mutual(grid: Grid, from: Int, to: Int) {
  require are_adjacent(grid, from, to)
  claim are_adjacent(grid, to, from)

  prove every direction: Direction {
    if grid.step(from, direction) == to { grid.step(to, opposite(direction)) == from }
  } by {
    steps_reverse(grid, from, direction)
  }
}

// One of the shortest swims from a cell to an exit, with both of its ends. It shows that a
// surveyed distance can really be swum.
pub fn shortest_swim(puzzle: Puzzle, slate: [Shade], start: Int) -> List<Int>? {
  require slate.size == puzzle.grid.size and puzzle.grid.has(start)
  claim (result is none) == (measure(puzzle, slate)[start] is none)
  claim if result is some(swim) {
    is_swim(puzzle.grid, slate, swim)
      and swim[0] == start
      and puzzle.is_exit(swim[swim.size - 1])
      and measure(puzzle, slate)[start] == swim.size - 1
  }

  claim never panics
  claim terminates

  grid = puzzle.grid
  distances = measure(puzzle, slate)
  distance = try distances[start]
  var swim: List<Int> = [start], cell = start
  while not puzzle.is_exit(cell) {
    invariant is_swim(grid, slate, swim) and swim[0] == start and swim[swim.size - 1] == cell
    invariant distances[cell] == distance - (swim.size - 1)
    decreases distance + 1 - swim.size

    way = Direction.all.first_where(way => is_best_way(grid, distances, cell, way))
      else panic("the survey has a gap")
    cell = grid.step(cell, way) else panic("a best way leaves the slate")
    swim.push(cell)
  }

  swim
}

// No swim is a shortcut past the survey: it can't end more steps nearer an exit than it took. In
// particular, a swim to an exit is at least as long as its first cell's distance.
pub proof fn no_swim_is_shorter(puzzle: Puzzle, slate: [Shade], distances: [Int?], swim: [Int]) {
  require is_survey(puzzle, slate, distances) and is_swim(puzzle.grid, slate, swim)
  claim if distances[swim[swim.size - 1]] is some(left) {
    distances[swim[0]] is some(distance) and distance <= swim.size - 1 + left
  }

  if swim.size > 1 {
    no_swim_is_shorter(puzzle, slate, distances, swim[1..])
    neighbors_are_mutual(puzzle.grid, swim[0], swim[1])
  }
}

// Either all the cells of a swim can reach an exit, or none can.
pub proof fn swim_shares_fate(puzzle: Puzzle, slate: [Shade], distances: [Int?], swim: [Int]) {
  require is_survey(puzzle, slate, distances) and is_swim(puzzle.grid, slate, swim)
  claim (distances[swim[0]] is none) == (distances[swim[swim.size - 1]] is none)

  if swim.size > 1 {
    swim_shares_fate(puzzle, slate, distances, swim[1..])
    neighbors_are_mutual(puzzle.grid, swim[0], swim[1])
  }
}

pub proof fn measured_water_gets_out(puzzle: Puzzle, slate: [Shade], distances: [Int?], cell: Int) {
  require is_survey(puzzle, slate, distances)
    and puzzle.grid.has(cell)
    and distances[cell] is not none
  claim is_joined_to_exit(puzzle, slate, cell)
  decreases max(distances[cell] else 0, 0)

  joins_its_ends(puzzle.grid, slate, Swim { cells: [cell] })
  if puzzle.is_exit(cell) { return }
  prove every way: Direction {
    if is_best_way(puzzle.grid, distances, cell, way) { is_joined_to_exit(puzzle, slate, cell) }
  } by {
    if puzzle.grid.step(cell, way) is some(next) {
      measured_water_gets_out(puzzle, slate, distances, next)
      prove every swim: Swim {
        if is_swim(puzzle.grid, slate, swim.cells) and swim.cells[0] == next {
          are_joined(puzzle.grid, slate, cell, swim.end())
        }
      } by {
        joins_its_ends(puzzle.grid, slate, Swim { cells: [cell] + swim.cells })
      }
    }
  }
}

pub spec fn is_joined_to_exit(puzzle: Puzzle, slate: [Shade], cell: Int) -> Bool {
  any exit in 0..puzzle.grid.size {
    puzzle.is_exit(exit) and are_joined(puzzle.grid, slate, cell, exit)
  }
}
