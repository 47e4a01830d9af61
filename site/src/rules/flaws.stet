// Contradictions on a half-shaded slate. Each kind is simple enough to be drawn as one picture.
import ./floors {
  are_floors, can_hope, completes, find_floors, floor_holds, floor_is_best_hope, floor_leads_out,
  floors_are_hopes, has_hope, hope_only_fades, is_at_most, is_settled,
}
import ./grid { Direction }
import ./judge { is_solution, tells_truth }
import ./puzzle { Puzzle, Shade, Slate, fits, keeps }
import ./routes {
  Route, are_ceilings, best_hope, ceiling_holds, find_ceilings, is_best_hope, is_gathered, is_mouth,
  is_pocket, is_sure_swim, pocket_round, sure_swim,
}
import ./survey { beyond, is_best_way, is_survey, is_swim, measure, no_swim_is_shorter }

part proofs/flaws
part proofs/no_flaw

pub type Fault =
  // The marker points at rock, or off the slate.
  | blocked(way: Direction)
  // The water is in a pocket that has no way out.
  | stranded(pocket: List<Int>)
  // The water's pocket has a way out, but none that the arrows allow. The flaw's cell is just some
  // of that water: `find_trap` says which arrows to blame. Charting has no use for that, and would
  // be slowed by it.
  | trapped(pocket: List<Int>)
  // Even the best route that's left is longer than the marker's distance.
  | too_far(hope: Route)
  // A swim through shaded water beats or ties what the marker calls the best.
  | shortcut(way: Direction, swim: Route, hope: Route)

pub data Flaw { cell: Int, fault: Fault }

// Roughly how many cells a person has to look at to see the flaw.
pub fn Flaw.effort(self) -> Int {
  match @fault {
    :blocked(_) => 0
    :stranded(pocket) | :trapped(pocket) => 1 + min(pocket.size, 8)
    :too_far(hope) => hope.cells.size
    :shortcut(_, swim, hope) => swim.cells.size + hope.cells.size - 1
  }
}

// Whether the slate can't be finished, whatever is done with its unshaded cells.
pub spec fn is_hopeless(puzzle: Puzzle, slate: [Shade]) -> Bool {
  every finished: Slate { not completes(puzzle, slate, finished) }
}

// Whether all that a flaw's picture shows is so.
pub spec fn is_true_of(puzzle: Puzzle, slate: [Shade], flaw: Flaw) -> Bool {
  (grid, cell) = (puzzle.grid, flaw.cell)
  if slate.size != grid.size or not grid.has(cell) { return false }

  match flaw.fault {
    :blocked(way) => puzzle.marker(cell) is some(marker)
      and marker.points(way)
      and (if grid.step(cell, way) is some(next) { slate[next] == :rock })
    :stranded(pocket) => slate[cell] == :water
      and not has_hope(puzzle, slate, cell)
      and is_pocket(grid, slate, cell, pocket)
      and (if fits(puzzle, slate) { is_walled_in(puzzle, slate, pocket) })
    :trapped(pocket) => slate[cell] == :water
      and not has_hope(puzzle, slate, cell)
      and is_pocket(grid, slate, cell, pocket)
      and (any mouth in pocket { is_barred(puzzle, slate, mouth) })
    :too_far(hope) => is_best_hope(puzzle, slate, cell, hope)
      and puzzle.given_distance(cell) is some(given)
      and given < hope.steps
    :shortcut(way, swim, hope) => puzzle.marker(cell) is some(marker)
      and is_sure_swim(puzzle, slate, cell, way, swim)
      and not swim.cells[1..].has(cell)
      and is_best_hope(puzzle, slate, cell, hope)
      and hope.steps == (marker.distance else hope.steps)
      // An arrow's own way has to be beaten, and by a swim that sets off another way than the hope.
      and (if marker.points(way) {
        swim.steps < hope.steps and hope.cells.get(1) != swim.cells[1]
      } else {
        swim.steps <= hope.steps
      })
  }
}

// These cells have no exit, and there's only rock round them.
pub spec fn is_walled_in(puzzle: Puzzle, slate: [Shade], cells: [Int]) -> Bool {
  every cell in cells {
    puzzle.grid.has(cell) and not puzzle.is_exit(cell) and every way: Direction {
      if puzzle.grid.step(cell, way) is some(next) {
        slate.get(next) == Shade.rock or cells.has(next)
      }
    }
  }
}

// Water that's walled in is cut off from every exit. No swim gets it to one, however the slate is
// finished, and whatever the arrows say.
pub proof fn walled_in_is_cut_off(
  puzzle: Puzzle,
  slate: [Shade],
  pocket: [Int],
  finished: [Shade],
  swim: [Int],
) {
  require is_walled_in(puzzle, slate, pocket) and keeps(slate, finished)
  require is_swim(puzzle.grid, finished, swim) and pocket.has(swim[0])
  claim not puzzle.is_exit(swim[swim.size - 1])

  if swim.size > 1 {
    walled_in_is_cut_off(puzzle, slate, pocket, finished, swim[1..])
  }
}

// The cell is beside a way out, which its arrow doesn't let it use.
pub spec fn is_barred(puzzle: Puzzle, slate: [Shade], cell: Int) -> Bool {
  puzzle.grid.has(cell)
    and puzzle.marker(cell) is not none
    and not has_hope(puzzle, slate, cell)
    and (any way: Direction {
      puzzle.grid.step(cell, way) is some(next) and has_hope(puzzle, slate, next)
    })
}

// Whether there's anything wrong with the slate that a flaw could show.
pub spec fn has_contradiction(puzzle: Puzzle, slate: [Shade]) -> Bool {
  any cell in 0..puzzle.grid.size { is_contradicted(puzzle, slate, cell) }
}

// The cell is water that can't hope to get out, or a marker that can't hope to meet its number or
// to do better than a swim that's already shaded.
pub spec fn is_contradicted(puzzle: Puzzle, slate: [Shade], cell: Int) -> Bool {
  if not puzzle.grid.has(cell) or slate.get(cell) != Shade.water { return false }
  if not has_hope(puzzle, slate, cell) { return true }
  marker = puzzle.marker(cell) else return false
  if marker.distance is some(given) and not can_hope(puzzle, slate, cell, given) { return true }
  any way: Direction {
    any swim: Route { is_outswum(puzzle, slate, cell, way, swim) }
  }
}

// A swim may tie with the marker's best only if it sets off along an arrow.
pub spec fn is_outswum(
  puzzle: Puzzle,
  slate: [Shade],
  cell: Int,
  way: Direction,
  swim: Route,
) -> Bool {
  puzzle.grid.has(cell)
    and is_sure_swim(puzzle, slate, cell, way, swim)
    and not can_hope(
      puzzle,
      slate,
      cell,
      if puzzle.allows(cell, way) { swim.steps } else { swim.steps - 1 },
    )
}

// Shading more cells never clears a contradiction.
pub proof fn contradictions_last(puzzle: Puzzle, slate: [Shade], later: [Shade]) {
  require keeps(slate, later)
  claim if has_contradiction(puzzle, slate) { has_contradiction(puzzle, later) }

  prove every cell in 0..puzzle.grid.size {
    if is_contradicted(puzzle, slate, cell) { is_contradicted(puzzle, later, cell) }
  } by {
    stays_contradicted(puzzle, slate, later, cell)
  }
}

// The flaw that's easiest to see, if the slate has one.
pub fn simplest_flaw(puzzle: Puzzle, slate: [Shade]) -> Flaw? {
  require slate.size == puzzle.grid.size
  claim if result is not none { is_hopeless(puzzle, slate) }
  claim if result is some(flaw) { is_true_of(puzzle, slate, flaw) }
  claim if fits(puzzle, slate) { (result is not none) == has_contradiction(puzzle, slate) }

  // A full slate that's wrong always says why.
  claim if fits(puzzle, slate) and not slate.has(:unshaded) {
    (result is none) == is_solution(puzzle, slate)
  }

  claim never panics
  claim terminates

  floors = find_floors(puzzle, slate)
  ceilings = find_ceilings(puzzle, slate)
  var flaws = stranded_water(puzzle, slate, floors)
  for cell in 0..slate.size {
    invariant every flaw in flaws { is_true_of(puzzle, slate, flaw) }
    invariant if flaws.is_empty() and fits(puzzle, slate) {
      is_floored(slate, floors)
        and every done in 0..cell { is_cleared(puzzle, floors, ceilings, done) }
    }

    if puzzle.marker(cell) is none { continue }
    if marker_fault(puzzle, slate, floors, ceilings, cell) is some(fault) {
      flaws.push(Flaw { cell, fault })
    }
  }

  proof nothing_is_missed(puzzle, slate, floors, ceilings)
  flaw = try flaws.min_by(it => it.effort())
  proof flaw_is_contradiction(puzzle, slate, floors, flaw)
  prove every finished: Slate { not completes(puzzle, slate, finished) } by {
    flaw_is_fatal(puzzle, slate, floors, flaw, finished)
  }

  flaw
}

// One flaw for each pocket that has water in it.
fn stranded_water(puzzle: Puzzle, slate: [Shade], floors: [Int?]) -> List<Flaw> {
  proved require are_floors(puzzle, slate, floors)
  claim every flaw in result { is_true_of(puzzle, slate, flaw) }
  claim if result.is_empty() { is_floored(slate, floors) }
  claim never panics

  var flaws = List<Flaw>(), seen = List<Int>()
  for cell, shade in slate {
    invariant if flaws.is_empty() { seen.is_empty() and is_floored(slate[..cell], floors) }

    if shade != :water or floors[cell] is not none or seen.has(cell) { continue }
    pocket = pocket_round(puzzle.grid, slate, floors, cell)
    seen.extend(pocket)

    has_mouth = pocket.any(it => slate[it] == :water and is_mouth(puzzle.grid, slate, pocket, it))
    proof pocket_is_shut(puzzle, slate, floors, cell, pocket, has_mouth)
    flaws.push(Flaw { cell, fault: if has_mouth { :trapped(pocket) } else { :stranded(pocket) } })
  }

  flaws
}

fn marker_fault(
  puzzle: Puzzle,
  slate: [Shade],
  floors: [Int?],
  ceilings: [Int?],
  cell: Int,
) -> Fault? {
  proved require are_floors(puzzle, slate, floors) and are_ceilings(puzzle, slate, ceilings)
  proved require puzzle.grid.has(cell)
  claim if result is some(fault) { is_true_of(puzzle, slate, Flaw { cell, fault }) }
  claim if result is none and fits(puzzle, slate) { is_cleared(puzzle, floors, ceilings, cell) }
  claim never panics

  marker = try puzzle.marker(cell)
  floor = floors[cell] else return :blocked(
    try Direction.all.first_where(way => marker.points(way) and is_walled(puzzle, slate, cell, way))
  )
  if floor > (marker.distance else floor) {
    return :too_far(best_hope(puzzle, slate, floors, cell))
  }

  for tried, way in Direction.all {
    invariant if fits(puzzle, slate) {
      every done in Direction.all[..tried] { is_excused(puzzle, floors, ceilings, cell, done) }
    }

    steps = 1 + (beyond(puzzle.grid, ceilings, cell, way) else continue)
    if not is_too_short(marker.points(way), steps, floor) { continue }

    // If the floor comes from this very way, the real flaw is farther along it.
    if marker.points(way) and beyond(puzzle.grid, floors, cell, way) == floor - 1 { continue }
    swim = sure_swim(puzzle, slate, ceilings, cell, way) else continue

    // A swim that ends at a marker whose own distance can't be met would blame the wrong one.
    end = swim.cells[swim.cells.size - 1]
    if floors[end] != puzzle.given_distance(end) { continue }
    if is_too_short(marker.points(way), swim.steps, floor) {
      return :shortcut(way, swim, best_hope(puzzle, slate, floors, cell))
    }
  }

  none
}

fn is_walled(puzzle: Puzzle, slate: [Shade], cell: Int, way: Direction) -> Bool {
  next = puzzle.grid.step(cell, way) else return true
  slate[next] == :rock
}

// A way that the marker doesn't point mustn't even tie.
fn is_too_short(is_pointed: Bool, steps: Int, floor: Int) -> Bool {
  if is_pointed { steps < floor } else { steps <= floor }
}
