// Which arrows are to blame, when water is joined to an exit but the arrows don't let it out.
import ./floors { find_floors }
import ./grid { Direction, opposite }
import ./puzzle { Puzzle, Shade }
import ./survey { beyond, measure }

// One of the ways that the marker at `cell` points.
pub data Arrow { cell: Int, way: Direction }

// The cells that a swim along an arrow can reach. The first is the arrow's own.
pub data Reach { arrow: Arrow, cells: List<Int> }

// Whether a swim could get back to its marker without going against an arrow.
pub fn Reach.comes_back(self, puzzle: Puzzle, slate: [Shade]) -> Bool {
  @cells.any(
    cell => Direction.all.any(way => step_with_arrows(puzzle, slate, cell, way) == @arrow.cell)
  )
}

pub type Trap =
  // No swim along the arrow gets out.
  | dead_end(Reach)
  // One way of each of these double arrows gets out only by passing another of them. A leg's cells
  // go as far as those others, and no farther.
  | circle(legs: List<Reach>)

pub fn Trap.reaches(self) -> List<Reach> {
  match self {
    :dead_end(reach) => [reach]
    :circle(legs) => legs
  }
}

// The slate has to have a flaw that's `trapped`.
pub fn find_trap(puzzle: Puzzle, slate: [Shade]) -> Trap {
  if smallest_dead_end(puzzle, slate) is some(reach) { return :dead_end(reach) }
  :circle(smallest_circle(puzzle, slate) else panic("no water is trapped"))
}

// The dead end that has the fewest cells. Water that's walled in is a flaw of another kind, so its
// arrows are left out.
fn smallest_dead_end(puzzle: Puzzle, slate: [Shade]) -> Reach? {
  flooded = slate.map(shade => if shade == :rock { Shade.rock } else { Shade.water })
  distances = measure(puzzle, flooded)
  var dead_ends = List<Reach>()
  for arrow in arrows_of(puzzle) {
    if distances[arrow.cell] is none { continue }
    reach = follow(puzzle, slate, arrow)
    if not reach.cells.any(cell => puzzle.is_exit(cell)) { dead_ends.push(reach) }
  }

  dead_ends.min_by(reach => reach.cells.size)
}

// With no dead end, trapped water gets out by double arrows that have a floor on one side only. The
// other way of each has to pass another, so they lead round in a circle. Taking the smallest leaves
// out those that only lead into it.
fn smallest_circle(puzzle: Puzzle, slate: [Shade]) -> List<Reach>? {
  floors = find_floors(puzzle, slate)
  arrows = arrows_of(puzzle)
  outward = arrows.filter(arrow => beyond(puzzle.grid, floors, arrow.cell, arrow.way) is not none)
  doubles = outward.map(arrow => arrow.cell).filter(cell => floors[cell] is none)
  inward = arrows.filter(arrow => doubles.has(arrow.cell) and not outward.has(arrow))
  legs = inward.map(arrow => follow(puzzle, slate, arrow, stops: doubles))
  legs.map(leg => legs_onward(leg, legs)).min_by(circle => circle.size)
}

// `first`, the legs whose markers it comes to, those that they come to, and so on.
fn legs_onward(first: Reach, legs: [Reach]) -> List<Reach> {
  var found: List<Reach> = [first], at = 0
  while at < found.size {
    for leg in legs {
      if found[at].cells.has(leg.arrow.cell) and not found.has(leg) { found.push(leg) }
    }

    at += 1
  }

  found
}

fn arrows_of(puzzle: Puzzle) -> List<Arrow> {
  var arrows = List<Arrow>()
  for cell in 0..puzzle.grid.size {
    marker = puzzle.marker(cell) else continue
    for way in Direction.all {
      if marker.points(way) { arrows.push(Arrow { cell, way }) }
    }
  }

  arrows
}

// A swim that comes to one of the `stops` ends there.
fn follow(puzzle: Puzzle, slate: [Shade], arrow: Arrow, stops: [Int] = []) -> Reach {
  var cells: List<Int> = [arrow.cell], at = 0
  while cells.get(at) is some(cell) {
    at += 1
    for way in Direction.all {
      may_go = if cell == arrow.cell { way == arrow.way } else { not stops.has(cell) }
      if not may_go { continue }
      next = step_with_arrows(puzzle, slate, cell, way) else continue
      if not cells.has(next) { cells.push(next) }
    }
  }

  Reach { arrow, cells }
}

// The cell that's one step away, unless it's rock or the step goes against an arrow.
fn step_with_arrows(puzzle: Puzzle, slate: [Shade], cell: Int, way: Direction) -> Int? {
  next = try puzzle.grid.step(cell, way)
  is_head_on = puzzle.marker(next)?.points(opposite(way)) else false
  if slate[next] == :rock or is_head_on or not puzzle.allows(cell, way) { none } else { next }
}
