// Which arrows are to blame, when water is joined to an exit but the arrows don't let it out.
import ./grid { Direction, opposite }
import ./puzzle { Puzzle, Shade }
import ./survey { measure }

// One of the ways that the marker at `cell` points.
pub data Arrow { cell: Int, way: Direction }

// The cells that a swim along an arrow can reach. The first is the arrow's own.
pub data Reach { arrow: Arrow, cells: List<Int> }

// The dead end that has the fewest cells. Water that's walled in is a flaw of another kind, so its
// arrows are left out.
fn smallest_dead_end(puzzle: Puzzle, slate: [Shade]) -> Reach? {
  flooded = slate.map(shade => if shade == :rock { Shade.rock } else { Shade.water })
  distances = measure(puzzle, flooded)
  var dead_ends = List<Reach>()
  for arrow in arrows_of(puzzle) {
    if distances[arrow.cell] is none { continue }
    reach = follow(puzzle, slate, arrow)
    if not reach.cells.any(cell => puzzle.is_exit(cell)) { dead_ends.push(reach) }
  }

  dead_ends.min_by(reach => reach.cells.size)
}

fn arrows_of(puzzle: Puzzle) -> List<Arrow> {
  var arrows = List<Arrow>()
  for cell in 0..puzzle.grid.size {
    marker = puzzle.marker(cell) else continue
    for way in Direction.all {
      if marker.points(way) { arrows.push(Arrow { cell, way }) }
    }
  }

  arrows
}

fn follow(puzzle: Puzzle, slate: [Shade], arrow: Arrow) -> Reach {
  var cells: List<Int> = [arrow.cell], at = 0
  while cells.get(at) is some(cell) {
    at += 1
    for way in Direction.all {
      if cell == arrow.cell and way != arrow.way { continue }
      next = step_with_arrows(puzzle, slate, cell, way) else continue
      if not cells.has(next) { cells.push(next) }
    }
  }

  Reach { arrow, cells }
}

// The cell that's one step away, unless it's rock or the step goes against an arrow.
fn step_with_arrows(puzzle: Puzzle, slate: [Shade], cell: Int, way: Direction) -> Int? {
  next = try puzzle.grid.step(cell, way)
  is_head_on = puzzle.marker(next)?.points(opposite(way)) else false
  if slate[next] == :rock or is_head_on or not puzzle.allows(cell, way) { none } else { next }
}
