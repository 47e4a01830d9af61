// Which arrows are to blame, when water is joined to an exit but the arrows don't let it out.
import ./flaws { is_barred }
import ./floors { are_floors, find_floors, floor_leads_out, floors_are_hopes, is_settled }
import ./grid { Direction, opposite }
import ./puzzle { Puzzle, Shade, fits }
import ./survey { Distances, Swim, are_adjacent, beyond, is_survey, measure, neighbors_are_mutual }

part proofs/circles
part proofs/traps

// One of the ways that the marker at `cell` points.
pub data Arrow { cell: Int, way: Direction }

// The cells that a swim along an arrow can reach. The first is the arrow's own.
pub data Reach { arrow: Arrow, cells: List<Int> }

// Whether a swim could get back to its marker without going against an arrow.
pub fn Reach.comes_back(self, puzzle: Puzzle, slate: [Shade]) -> Bool {
  @cells.any(
    cell => Direction.all.any(way => step_with_arrows(puzzle, slate, cell, way) == @arrow.cell)
  )
}

pub type Trap =
  // No swim along the arrow gets out.
  | dead_end(Reach)
  // One way of each of these double arrows gets out only by passing another of them. A leg's cells
  // go as far as those others, and no farther.
  | circle(legs: List<Reach>)

// The slate has to have a flaw that's `trapped`.
pub fn find_trap(puzzle: Puzzle, slate: [Shade]) -> Trap {
  require slate.size == puzzle.grid.size
  claim match result {
    :dead_end(reach) => is_smallest_dead_end(puzzle, slate, reach)
    :circle(_) => has_no_dead_end(puzzle, slate)
  }

  claim if is_trapping(puzzle, slate) and result is :circle(legs) { is_circle(puzzle, slate, legs) }
  claim terminates

  if smallest_dead_end(puzzle, slate) is some(reach) { return :dead_end(reach) }
  :circle(smallest_circle(puzzle, slate) else panic("no water is trapped"))
}

// A flaw that's `trapped` shows this of the slate.
pub spec fn is_trapping(puzzle: Puzzle, slate: [Shade]) -> Bool {
  fits(puzzle, slate) and any cell in 0..puzzle.grid.size { is_barred(puzzle, slate, cell) }
}

// Each leg has to pass another, and none of them only leads into a smaller circle.
pub spec fn is_circle(puzzle: Puzzle, slate: [Shade], legs: [Reach]) -> Bool {
  legs.size > 0
    and (every leg in legs { is_leg(puzzle, slate, leg, legs) })
    and (every part: List<Reach> {
      if part.size > 0 and is_among(part, legs) and keeps_to_itself(part, legs) {
        is_among(legs, part)
      }
    })
}

// It's one way of a double arrow, and each of its cells can be swum to. It comes to another of the
// `legs`, and no swim along it gets out without passing one that it comes to.
pub spec fn is_leg(puzzle: Puzzle, slate: [Shade], leg: Reach, legs: [Reach]) -> Bool {
  puzzle.grid.has(leg.arrow.cell)
    and puzzle.marker(leg.arrow.cell) is some(marker)
    and marker.ways().size == 2
    and marker.points(leg.arrow.way)
    and leg.cells.first() == leg.arrow.cell
    and (every cell in leg.cells { can_swim_to(puzzle, slate, leg.arrow, cell) })
    and (any other in legs { comes_to(leg, other) })
    and (every swim: Swim {
      if gets_out(puzzle, slate, leg.arrow, swim) {
        any other in legs { comes_to(leg, other) and swim.cells.has(other.arrow.cell) }
      }
    })
}

pub spec fn comes_to(leg: Reach, other: Reach) -> Bool {
  other.arrow.cell != leg.arrow.cell and leg.cells.has(other.arrow.cell)
}

pub spec fn is_among(part: [Reach], legs: [Reach]) -> Bool {
  every leg in part { legs.has(leg) }
}

// Whichever of the `legs` a leg of `part` starts from or comes to is in `part` too.
pub spec fn keeps_to_itself(part: [Reach], legs: [Reach]) -> Bool {
  every leg in part {
    every other in legs {
      if leg.cells.has(other.arrow.cell) { part.has(other) }
    }
  }
}

pub spec fn gets_out(puzzle: Puzzle, slate: [Shade], arrow: Arrow, swim: Swim) -> Bool {
  is_swim_along(puzzle, slate, arrow, swim)
    and puzzle.grid.has(swim.end())
    and puzzle.is_exit(swim.end())
}

pub spec fn is_arrow(puzzle: Puzzle, arrow: Arrow) -> Bool {
  puzzle.grid.has(arrow.cell)
    and puzzle.marker(arrow.cell) is some(marker)
    and marker.points(arrow.way)
}

// A marker has this arrow, and no swim along it reaches an exit.
pub spec fn is_dead_end(puzzle: Puzzle, slate: [Shade], arrow: Arrow) -> Bool {
  is_arrow(puzzle, arrow)
    and (every cell in 0..puzzle.grid.size {
      if puzzle.is_exit(cell) { not can_swim_to(puzzle, slate, arrow, cell) }
    })
}

// Water that's walled in is a flaw of another kind, so its arrows aren't to blame.
pub spec fn is_to_blame(puzzle: Puzzle, slate: [Shade], arrow: Arrow) -> Bool {
  slate.size == puzzle.grid.size
    and is_dead_end(puzzle, slate, arrow)
    and measure_flooded(puzzle, slate)[arrow.cell] is not none
}

pub spec fn has_no_dead_end(puzzle: Puzzle, slate: [Shade]) -> Bool {
  every arrow: Arrow { not is_to_blame(puzzle, slate, arrow) }
}

pub spec fn is_smallest_dead_end(puzzle: Puzzle, slate: [Shade], reach: Reach) -> Bool {
  is_to_blame(puzzle, slate, reach.arrow)
    and is_reach(puzzle, slate, reach)
    and (every other: Reach {
      if is_to_blame(puzzle, slate, other.arrow) and is_reach(puzzle, slate, other) {
        reach.cells.size <= other.cells.size
      }
    })
}

// It has just the cells at which a swim along its arrow could end.
pub spec fn is_reach(puzzle: Puzzle, slate: [Shade], reach: Reach) -> Bool {
  every cell: Int {
    reach.cells.has(cell) == can_swim_to(puzzle, slate, reach.arrow, cell)
  }
}

pub spec fn can_swim_to(puzzle: Puzzle, slate: [Shade], arrow: Arrow, cell: Int) -> Bool {
  any swim: Swim {
    is_swim_along(puzzle, slate, arrow, swim) and swim.end() == cell
  }
}

// It sets off along the arrow, and never returns to its marker.
pub spec fn is_swim_along(puzzle: Puzzle, slate: [Shade], arrow: Arrow, swim: Swim) -> Bool {
  swim.cells.size > 0
    and swim.cells[0] == arrow.cell
    and (every i in 1..swim.cells.size {
      is_fair_step(puzzle, slate, swim.cells[i - 1], swim.cells[i])
        and swim.cells[i] != arrow.cell
        and (i > 1 or puzzle.grid.step(arrow.cell, arrow.way) == swim.cells[i])
    })
}

// It doesn't enter rock, leave a marker by a way that it doesn't point, or enter one from a cell
// that it points at.
pub spec fn is_fair_step(puzzle: Puzzle, slate: [Shade], from: Int, to: Int) -> Bool {
  0 <= from < puzzle.grid.size
    and 0 <= to < puzzle.grid.size
    and are_adjacent(puzzle.grid, from, to)
    and slate.get(to) != Shade.rock
    and (puzzle.marker(from) is none or points_at(puzzle, from, to))
    and not points_at(puzzle, to, from)
}

pub spec fn points_at(puzzle: Puzzle, from: Int, to: Int) -> Bool {
  any way: Direction {
    puzzle.grid.step(from, way) == to and puzzle.marker(from) is some(marker) and marker.points(way)
  }
}

// The distances if every unshaded cell were water, whatever the arrows say.
pub fn measure_flooded(puzzle: Puzzle, slate: [Shade]) -> Distances {
  require slate.size == puzzle.grid.size
  claim is_survey(puzzle, flooded(slate), result)
  claim never panics
  claim terminates

  measure(puzzle, slate.map(shade => if shade == :rock { Shade.rock } else { Shade.water }))
}

pub spec fn flooded(slate: [Shade]) -> [Shade] {
  slate.map(shade => if shade == :unshaded { Shade.water } else { shade })
}

fn smallest_dead_end(puzzle: Puzzle, slate: [Shade]) -> Reach? {
  require slate.size == puzzle.grid.size
  claim if result is some(reach) {
    is_smallest_dead_end(puzzle, slate, reach)
  } else {
    has_no_dead_end(puzzle, slate)
  }

  claim never panics
  claim terminates

  distances = measure_flooded(puzzle, slate)
  arrows = arrows_of(puzzle)
  var dead_ends = List<Reach>()
  for tried, arrow in arrows {
    invariant every done in arrows[..tried] {
      if is_to_blame(puzzle, slate, done) {
        any reach in dead_ends { reach.arrow == done }
      }
    }

    if distances[arrow.cell] is none { continue }
    reach = reach_along(puzzle, slate, arrow)
    if not reach.cells.any(cell => puzzle.is_exit(cell)) { dead_ends.push(reach) }
  }

  smallest = try dead_ends.min_by(reach => reach.cells.size)
  proof none_is_smaller(puzzle, slate, dead_ends, smallest)
  smallest
}

// With no dead end, trapped water gets out by double arrows that have a floor on one side only. The
// other way of each has to pass another, so they lead round in a circle. Taking the smallest leaves
// out those that only lead into it.
fn smallest_circle(puzzle: Puzzle, slate: [Shade]) -> List<Reach>? {
  require slate.size == puzzle.grid.size
  claim if is_trapping(puzzle, slate) and has_no_dead_end(puzzle, slate) {
    result is some(circle) and is_circle(puzzle, slate, circle)
  }

  claim never panics
  claim terminates

  legs = find_legs(puzzle, slate)
  circles = legs.map(leg => legs_onward(leg, legs))
  smallest = try circles.min_by(circle => circle.size)
  proof smallest_is_circle(puzzle, slate, legs, circles, smallest)
  smallest
}

fn find_legs(puzzle: Puzzle, slate: [Shade]) -> List<Reach> {
  require slate.size == puzzle.grid.size
  claim if is_trapping(puzzle, slate) and has_no_dead_end(puzzle, slate) {
    result.size > 0 and every leg in result { is_leg(puzzle, slate, leg, result) }
  }

  claim never panics
  claim terminates

  floors = find_floors(puzzle, slate)
  arrows = arrows_of(puzzle)
  outward = arrows.filter(arrow => beyond(puzzle.grid, floors, arrow.cell, arrow.way) is not none)
  doubles = outward.map(arrow => arrow.cell).filter(cell => floors[cell] is none)
  proof doubles_are_found(puzzle, floors, outward, doubles)
  inward = arrows.filter(arrow => doubles.has(arrow.cell) and not outward.has(arrow))
  legs = inward.map(arrow => reach_along(puzzle, slate, arrow, stops: doubles))
  proof legs_pass_each_other(puzzle, slate, floors, doubles, inward, legs)
  legs
}

// `first`, the legs whose markers it comes to, those that they come to, and so on.
fn legs_onward(first: Reach, legs: [Reach]) -> List<Reach> {
  claim if legs.has(first) { is_onward(first, legs, result) }
  claim never panics
  claim terminates

  var found: List<Reach> = [first], at = 0
  while at < found.size {
    invariant 0 <= at <= found.size and is_gathered_from(first, legs, found)
    decreases legs.size + 1 - at

    proof pigeonhole(found, it => it, [first] + legs)
    for tried, leg in legs {
      invariant at < found.size and is_gathered_from(first, legs, found)
      invariant has_all_next(found, found[at], legs[..tried])

      if found[at].cells.has(leg.arrow.cell) and not found.has(leg) { found.push(leg) }
    }

    at += 1
  }

  found
}

fn arrows_of(puzzle: Puzzle) -> List<Arrow> {
  claim every arrow: Arrow { result.has(arrow) == is_arrow(puzzle, arrow) }

  var arrows = List<Arrow>()
  for cell in 0..puzzle.grid.size {
    invariant every done in 0..cell { has_arrows_of(puzzle, arrows, done, Direction.all) }

    marker = puzzle.marker(cell) else continue
    for way in Direction.all {
      if marker.points(way) { arrows.push(Arrow { cell, way }) }
    }
  }

  arrows
}

// A swim that comes to one of the `stops` ends there.
fn reach_along(puzzle: Puzzle, slate: [Shade], arrow: Arrow, stops: [Int] = []) -> Reach {
  require slate.size == puzzle.grid.size and puzzle.grid.has(arrow.cell)
  claim result.arrow == arrow
    and result.cells.first() == arrow.cell
    and result.cells.all_distinct(it => it)
  claim is_explored_to(puzzle, slate, result, stops)
  claim if stops.is_empty() { is_reach(puzzle, slate, result) }
  claim never panics
  claim terminates

  prove is_swim_along(puzzle, slate, arrow, Swim { cells: [arrow.cell] })
  var cells: List<Int> = [arrow.cell], at = 0
  while cells.get(at) is some(cell) {
    invariant every found in cells { can_swim_to(puzzle, slate, arrow, found) }
    invariant every done in cells[..at] {
      (stops.has(done) and done != arrow.cell)
        or is_explored(puzzle, slate, arrow, cells, done, Direction.all)
    }

    invariant are_listed_once(puzzle, cells) and cells.first() == arrow.cell
    decreases puzzle.grid.size - at

    proof pigeonhole_in_range(cells, it => it, 0, puzzle.grid.size)
    at += 1
    for tried, way in Direction.all {
      invariant (stops.has(cell) and cell != arrow.cell)
        or is_explored(puzzle, slate, arrow, cells, cell, Direction.all[..tried])

      may_go = if cell == arrow.cell { way == arrow.way } else { not stops.has(cell) }
      if not may_go { continue }
      next = step_with_arrows(puzzle, slate, cell, way) else continue
      if cells.has(next) { continue }
      proof swims_on(puzzle, slate, arrow, cell, next)
      cells.push(next)
    }
  }

  prove every swim: Swim {
    if stops.is_empty() and is_swim_along(puzzle, slate, arrow, swim) { cells.has(swim.end()) }
  } by {
    stays_within(puzzle, slate, arrow, cells, swim, swim.cells.size - 1)
  }

  Reach { arrow, cells }
}

// The cell that's one step away, unless it's rock or the step goes against an arrow.
pub fn step_with_arrows(puzzle: Puzzle, slate: [Shade], cell: Int, way: Direction) -> Int? {
  claim result
    == if puzzle.grid.step(cell, way) is some(next) and is_fair_step(puzzle, slate, cell, next) {
      some(next)
    } else {
      none
    }

  next = try puzzle.grid.step(cell, way)
  is_head_on = puzzle.marker(next)?.points(opposite(way)) else false
  if slate[next] == :rock or is_head_on or not puzzle.allows(cell, way) { none } else { next }
}
