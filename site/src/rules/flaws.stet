// Contradictions on a half-shaded slate. Each kind is simple enough to be drawn as one picture.
import ./floors { are_floors, completes, find_floors, floor_holds, is_at_most, is_settled_but_for }
import ./grid { Direction }
import ./judge { tells_truth }
import ./puzzle { Puzzle, Shade, Slate }
import ./routes { Route, best_hope, find_ceilings, is_mouth, is_sure_swim, pocket_round, sure_swim }
import ./survey { beyond, measure, no_swim_is_shorter }

part proofs/flaws

pub type Fault =
  // The marker points at rock, or off the slate.
  | blocked(way: Direction)
  // The water is in a pocket that has no way out.
  | stranded(pocket: List<Int>)
  // The water's pocket has a way out, but none that the arrows allow. The flaw's cell is just some
  // of that water: `find_trap` says which arrows to blame. Charting has no use for that, and would
  // be slowed by it.
  | trapped(pocket: List<Int>)
  // Even the best route that's left is longer than the marker's distance.
  | too_far(hope: Route)
  // A swim through shaded water beats or ties what the marker calls the best.
  | shortcut(way: Direction, swim: Route, hope: Route)

pub data Flaw { cell: Int, fault: Fault }

// Roughly how many cells a person has to look at to see the flaw.
pub fn Flaw.effort(self) -> Int {
  match @fault {
    :blocked(_) => 0
    :stranded(pocket) | :trapped(pocket) => 1 + min(pocket.size, 8)
    :too_far(hope) => hope.cells.size
    :shortcut(_, swim, hope) => swim.cells.size + hope.cells.size - 1
  }
}

// Whether the slate can't be finished, whatever is done with its unshaded cells.
pub spec fn is_hopeless(puzzle: Puzzle, slate: [Shade]) -> Bool {
  every finished: Slate { not completes(puzzle, slate, finished) }
}

// The flaw that's easiest to see, if the slate has one.
pub fn simplest_flaw(puzzle: Puzzle, slate: [Shade]) -> Flaw? {
  require slate.size == puzzle.grid.size
  claim if result is not none { is_hopeless(puzzle, slate) }

  floors = find_floors(puzzle, slate)
  ceilings = find_ceilings(puzzle, slate)
  var flaws = stranded_water(puzzle, slate, floors)
  for cell in 0..slate.size {
    invariant every flaw in flaws { is_real(puzzle, slate, floors, flaw) }

    if puzzle.marker(cell) is none { continue }
    if marker_fault(puzzle, slate, floors, ceilings, cell) is some(fault) {
      flaws.push(Flaw { cell, fault })
    }
  }

  flaw = try flaws.min_by(it => it.effort())
  prove every finished: Slate { not completes(puzzle, slate, finished) } by {
    flaw_is_fatal(puzzle, slate, floors, flaw, finished)
  }

  flaw
}

// One flaw for each pocket that has water in it.
fn stranded_water(puzzle: Puzzle, slate: [Shade], floors: [Int?]) -> List<Flaw> {
  proved require slate.size == puzzle.grid.size and floors.size == slate.size
  claim every flaw in result { is_real(puzzle, slate, floors, flaw) }

  var flaws = List<Flaw>(), seen = List<Int>()
  for cell, shade in slate {
    if shade != :water or floors[cell] is not none or seen.has(cell) { continue }
    pocket = pocket_round(puzzle.grid, slate, floors, cell)
    seen.extend(pocket)

    has_mouth = pocket.any(it => slate[it] == :water and is_mouth(puzzle.grid, slate, pocket, it))
    flaws.push(Flaw { cell, fault: if has_mouth { :trapped(pocket) } else { :stranded(pocket) } })
  }

  flaws
}

fn marker_fault(
  puzzle: Puzzle,
  slate: [Shade],
  floors: [Int?],
  ceilings: [Int?],
  cell: Int,
) -> Fault? {
  proved require are_floors(puzzle, slate, floors) and puzzle.grid.has(cell)
  claim if result is some(fault) { is_real(puzzle, slate, floors, Flaw { cell, fault }) }

  marker = try puzzle.marker(cell)
  floor = floors[cell] else return :blocked(
    try Direction.all.first_where(way => marker.points(way) and is_walled(puzzle, slate, cell, way))
  )
  if floor > (marker.distance else floor) {
    return :too_far(best_hope(puzzle, slate, floors, cell))
  }

  for way in Direction.all {
    steps = 1 + (beyond(puzzle.grid, ceilings, cell, way) else continue)
    if not is_too_short(marker.points(way), steps, floor) { continue }

    // If the floor comes from this very way, the real flaw is farther along it.
    if marker.points(way) and beyond(puzzle.grid, floors, cell, way) == floor - 1 { continue }
    swim = sure_swim(puzzle, slate, ceilings, cell, way) else continue

    // A swim that ends at a marker whose own distance can't be met would blame the wrong one.
    end = swim.cells[swim.cells.size - 1]
    if floors[end] != puzzle.given_distance(end) { continue }
    if is_too_short(marker.points(way), swim.steps, floor) {
      return :shortcut(way, swim, best_hope(puzzle, slate, floors, cell))
    }
  }

  none
}

fn is_walled(puzzle: Puzzle, slate: [Shade], cell: Int, way: Direction) -> Bool {
  next = puzzle.grid.step(cell, way) else return true
  slate[next] == :rock
}

// A way that the marker doesn't point mustn't even tie.
fn is_too_short(is_pointed: Bool, steps: Int, floor: Int) -> Bool {
  if is_pointed { steps < floor } else { steps <= floor }
}
