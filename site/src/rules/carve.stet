// Shaping a cave that markers will be able to describe.
//
// A marker can only give a rock away if water there would be a shortcut. So a good cave has winding
// passages with thin walls between them, and few dead ends. This searches for one by annealing.
import random { Rng }
import ./grid { Direction, Grid }
import ./puzzle { Puzzle, Shade, Slate }
import ./survey { beyond, measure }

const tries_per_cell = 60
const first_temperature = 0.7

// A puzzle that has only exits. They're spread round the edge, and keep off its corners.
pub fn place_exits(edit rng: Rng, grid: Grid, count: Int) -> Puzzle {
  var edge = grid.cells_where(cell => grid.neighbors(cell).size == 3), exits = List<Int>()
  for _ in 0..count {
    exit = rng.choice(edge) else break
    exits.push(exit)
    edge.retain(cell => grid.gap(cell, exit) > (grid.width + grid.height) * 2 / 5)
  }

  Puzzle.with_exits(grid, exits)
}

// A map in which all the water reaches an exit.
pub fn carve(edit rng: Rng, puzzle: Puzzle, wanted_loops: Int) -> Slate {
  var slate = List.filled(puzzle.grid.size, Shade.water)
  var score = rate(puzzle, slate, wanted_loops) else panic("open water reaches the exits")
  tries = tries_per_cell * slate.size
  for done in 0..tries {
    cells = pick_cells(edit rng, puzzle)
    temperature = first_temperature * F64(tries - done) / F64(tries)
    tolerance = -temperature * (1.0 - rng.float()).ln()
    flip(edit slate, cells)
    if rate(puzzle, slate, wanted_loops) is some(new_score) and new_score >= score - tolerance {
      score = new_score
    } else {
      flip(edit slate, cells)
    }
  }

  slate
}

// One cell, or two that are side by side, which lets a wall slide along.
fn pick_cells(edit rng: Rng, puzzle: Puzzle) -> List<Int> {
  var cells: List<Int> = [rng.below(puzzle.grid.size)]
  if rng.chance(0.5) { cells.extend(rng.sample(puzzle.grid.neighbors(cells[0]), 1)) }
  cells.filter(cell => not puzzle.is_exit(cell))
}

fn flip(edit slate: [Shade], cells: [Int]) {
  for cell in cells {
    slate[cell] = if slate[cell] == :water { :rock } else { :water }
  }
}

// Higher is better. It's none if some water is cut off.
fn rate(puzzle: Puzzle, slate: [Shade], wanted_loops: Int) -> F64? {
  grid = puzzle.grid
  distances = measure(puzzle, slate)

  // By Euler's formula, joined water has 1 + joins - cells rings. Those that aren't pools are
  // loops.
  var penalty = 0.0, loops = 1
  for cell, shade in slate {
    (nearest, farthest) = distances_round(grid, distances, cell)
    if shade == :rock {
      penalty += hiddenness(farthest - nearest)
      continue
    }

    if farthest <= (try distances[cell]) { penalty += 1.0 }
    has_east = beyond(grid, distances, cell, :east) is not none
    has_south = beyond(grid, distances, cell, :south) is not none
    is_pool = has_east and has_south and slate[cell + grid.width + 1] == :water
    if is_pool { penalty += 2.0 }
    loops += Int(has_east) + Int(has_south) - Int(is_pool) - 1
  }

  2.0 * F64(min(loops, wanted_loops)) - penalty
}

// The least and the greatest distance beside a cell. They cross if there's no water there.
fn distances_round(grid: Grid, distances: [Int?], cell: Int) -> (Int, Int) {
  var nearest = grid.size, farthest = -1
  for direction in Direction.all {
    distance = beyond(grid, distances, cell, direction) else continue
    nearest = min(nearest, distance)
    farthest = max(farthest, distance)
  }

  (nearest, farthest)
}

// How hard a rock is for markers to reveal, by how much the distances on its sides differ. Water
// there would be a shortcut if they differ by 3 or more, and only a tie if they differ by 2.
table hiddenness(spread: Int) -> F64 {
  0..=1 => 2.0
  2     => 0.5
  3..   => 0.0
  else  => 1.0
}
