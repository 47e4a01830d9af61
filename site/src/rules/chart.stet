// Making a new cave from a seed: carve it, mark all of its water, and then take away every marker
// and distance that the player can do without.
import random { Rng }
import ./carve { carve, place_exits }
import ./cave { Cave, reason_out }
import ./grid { Direction, Grid }
import ./passages { count_loops, is_one_system }
import ./puzzle { Clue, Marker, Puzzle, Shade }
import ./survey { is_best_way, measure }

pub data Plan {
  grid: Grid,
  exits: Int,
  loops: Int,
  max_effort: Int,  // The cave can be solved by flaws that take no more than this to see.
  numbered: F64,    // The share of markers that keep a distance even if it isn't needed.
}

pub type Grade = cavern | sump | labyrinth

pub table plan_for(grade: Grade) -> Plan {
  :cavern    => Plan { grid: Grid(6, 6), exits: 2, loops: 1, max_effort: 6, numbered: 0.6 }
  :sump      => Plan { grid: Grid(8, 8), exits: 2, loops: 2, max_effort: 10, numbered: 0.4 }
  :labyrinth => Plan { grid: Grid(10, 10), exits: 3, loops: 3, max_effort: 18, numbered: 0.2 }
}

pub fn chart(plan: Plan, seed: Int) -> Cave {
  var rng = random.new(seed)
  loop {
    if try_chart(edit rng, plan) is some(cave) { return cave }
  }
}

fn try_chart(edit rng: Rng, plan: Plan) -> Cave? {
  var puzzle = place_exits(edit rng, plan.grid, plan.exits)
  map = carve(edit rng, puzzle, plan.loops)
  if count_loops(plan.grid, map) < plan.loops or not is_one_system(plan.grid, map) { return none }
  mark_all_water(edit puzzle, map)
  if not is_fair(puzzle, plan) { return none }

  var cells = puzzle.marker_cells()
  rng.shuffle(edit cells)

  // A double arrow and a misleading one are what the game is about, so one of each is kept.
  double = try cells.first_where(cell => puzzle.marker(cell)?.tied_way is not none)
  misleading = try cells.first_where(cell => leads_away(puzzle, cell))
  for cell in cells {
    if cell != double and cell != misleading { simplify(edit puzzle, plan, cell, :blank) }
  }

  for cell in cells {
    marker = puzzle.marker(cell) else continue
    if rng.chance(plan.numbered) { continue }
    simplify(edit puzzle, plan, cell, :marker(Marker { ..marker, distance: none }))
  }

  if puzzle.marker_cells().all(cell => puzzle.given_distance(cell) is none) { return none }
  Cave.of(puzzle)
}

// A cell from which three ways tie gets no marker, since there's no arrow for that.
fn mark_all_water(edit puzzle: Puzzle, map: [Shade]) {
  distances = measure(puzzle, map)
  for cell, distance in distances {
    ways = Direction.all.filter(way => is_best_way(puzzle.grid, distances, cell, way))
    if ways.is_empty() or ways.size > 2 { continue }
    puzzle.clues[cell] = :marker(Marker {
      way: ways[0],
      tied_way: ways.get(1),
      distance: Size.of(distance else continue),
    })
  }
}

// Puts a weaker clue on a cell, unless the puzzle needs the one that's there.
fn simplify(edit puzzle: Puzzle, plan: Plan, cell: Int, take weaker: Clue) {
  needed = replace(edit puzzle.clues[cell], weaker)
  if not is_fair(puzzle, plan) { puzzle.clues[cell] = needed }
}

fn is_fair(puzzle: Puzzle, plan: Plan) -> Bool {
  not reason_out(puzzle, max_effort: plan.max_effort).has(:unshaded)
}

// Whether the cell has a single arrow that points away from the exit that looks nearest.
pub fn leads_away(puzzle: Puzzle, cell: Int) -> Bool {
  marker = puzzle.marker(cell) else return false
  next = puzzle.grid.step(cell, marker.way) else return false
  marker.tied_way is none and gap_to_exit(puzzle, next) > gap_to_exit(puzzle, cell)
}

fn gap_to_exit(puzzle: Puzzle, cell: Int) -> Int {
  puzzle.exit_cells().map(exit => puzzle.grid.gap(cell, exit)).min() else 0
}
