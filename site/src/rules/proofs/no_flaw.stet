// Why a slate on which no flaw is found has no contradiction, and is a solution if it's full.
//
// The search passes over a shortcut if the real flaw is elsewhere. With no flaw anywhere, no floor
// is above its ceiling, and then none of those excuses can apply.
part of flaws

spec fn is_floored(slate: [Shade], floors: [Int?]) -> Bool {
  slate.size <= floors.size
    and every cell, shade in slate { shade != :water or floors[cell] is not none }
}

// What's known of a cell at which no fault was found.
spec fn is_cleared(puzzle: Puzzle, floors: [Int?], ceilings: [Int?], cell: Int) -> Bool {
  if puzzle.grid.has(cell)
      and puzzle.marker(cell) is some(marker)
      and floors.get(cell) is some(some(floor)) {
    floor == (marker.distance else floor)
      and every way: Direction { is_excused(puzzle, floors, ceilings, cell, way) }
  } else {
    true
  }
}

// This way is no shortcut, or else the search passes over it for one of its three reasons.
spec fn is_excused(
  puzzle: Puzzle,
  floors: [Int?],
  ceilings: [Int?],
  cell: Int,
  way: Direction,
) -> Bool {
  if not puzzle.grid.has(cell) or floors.size != puzzle.grid.size or ceilings.size != floors.size {
    return false
  }

  floor = floors[cell] else return true
  ahead = beyond(puzzle.grid, ceilings, cell, way) else return true
  is_long_enough(puzzle, floors, ceilings, cell, way)
    or (puzzle.allows(cell, way) and beyond(puzzle.grid, floors, cell, way) == floor - 1)
    or (ceilings[cell] is some(ceiling) and ceiling < ahead)
    or not are_numbers_met(puzzle, floors)
}

spec fn is_long_enough(
  puzzle: Puzzle,
  floors: [Int?],
  ceilings: [Int?],
  cell: Int,
  way: Direction,
) -> Bool {
  if not puzzle.grid.has(cell) or floors.size != puzzle.grid.size { return false }
  floor = floors[cell] else return true
  ahead = beyond(puzzle.grid, ceilings, cell, way) else return true
  if puzzle.allows(cell, way) { 1 + ahead >= floor } else { 1 + ahead > floor }
}

spec fn are_numbers_met(puzzle: Puzzle, floors: [Int?]) -> Bool {
  floors.size == puzzle.grid.size and every cell in 0..floors.size {
    if puzzle.given_distance(cell) is some(given) { floors[cell] == given }
  }
}

spec fn is_all_clear(puzzle: Puzzle, slate: [Shade], floors: [Int?], ceilings: [Int?]) -> Bool {
  are_floors(puzzle, slate, floors)
    and are_ceilings(puzzle, slate, ceilings)
    and fits(puzzle, slate)
    and is_floored(slate, floors)
    and (every cell in 0..slate.size { is_cleared(puzzle, floors, ceilings, cell) })
}

proof fn nothing_is_missed(puzzle: Puzzle, slate: [Shade], floors: [Int?], ceilings: [Int?]) {
  claim if is_all_clear(puzzle, slate, floors, ceilings) {
    not has_contradiction(puzzle, slate) and (slate.has(:unshaded) or is_solution(puzzle, slate))
  }

  if not is_all_clear(puzzle, slate, floors, ceilings) { return }
  prove every cell in 0..slate.size { not is_contradicted(puzzle, slate, cell) } by {
    is_not_contradicted(puzzle, slate, floors, ceilings, cell)
  }

  if not slate.has(:unshaded) { full_slate_is_solution(puzzle, slate, floors, ceilings) }
}

proof fn numbers_are_met(puzzle: Puzzle, slate: [Shade], floors: [Int?], ceilings: [Int?]) {
  require is_all_clear(puzzle, slate, floors, ceilings)
  claim are_numbers_met(puzzle, floors)
}

proof fn floor_is_under_ceiling(
  puzzle: Puzzle,
  slate: [Shade],
  floors: [Int?],
  ceilings: [Int?],
  cell: Int,
) {
  require is_all_clear(puzzle, slate, floors, ceilings) and puzzle.grid.has(cell)
  claim if ceilings[cell] is some(ceiling) { is_at_most(floors[cell], ceiling) }
  decreases ceilings[cell] else 0

  ceiling = ceilings[cell] else return
  numbers_are_met(puzzle, slate, floors, ceilings)
  if puzzle.given_distance(cell) == ceiling { return }
  prove every way: Direction {
    if puzzle.grid.step(cell, way) is some(next) and is_at_most(ceilings[next], ceiling - 1) {
      is_at_most(floors[cell], ceiling)
    }
  } by {
    if puzzle.grid.step(cell, way) is some(next) {
      floor_is_under_ceiling(puzzle, slate, floors, ceilings, next)
      prove is_cleared(puzzle, floors, ceilings, cell)
    }
  }
}

proof fn no_way_is_too_short(
  puzzle: Puzzle,
  slate: [Shade],
  floors: [Int?],
  ceilings: [Int?],
  cell: Int,
  way: Direction,
) {
  require is_all_clear(puzzle, slate, floors, ceilings)
  require puzzle.grid.has(cell) and puzzle.marker(cell) is not none
  claim is_long_enough(puzzle, floors, ceilings, cell, way)

  floor_is_under_ceiling(puzzle, slate, floors, ceilings, cell)
  if puzzle.grid.step(cell, way) is some(next) {
    floor_is_under_ceiling(puzzle, slate, floors, ceilings, next)
  }
}

proof fn is_not_contradicted(
  puzzle: Puzzle,
  slate: [Shade],
  floors: [Int?],
  ceilings: [Int?],
  cell: Int,
) {
  require is_all_clear(puzzle, slate, floors, ceilings) and puzzle.grid.has(cell)
  claim not is_contradicted(puzzle, slate, cell)

  floors_are_hopes(puzzle, slate, floors)
  marker = puzzle.marker(cell) else return
  floor_is_best_hope(puzzle, slate, floors, cell, marker.distance else 0)
  prove every way: Direction {
    every swim: Route { not is_outswum(puzzle, slate, cell, way, swim) }
  } by {
    no_way_is_too_short(puzzle, slate, floors, ceilings, cell, way)
    if is_sure_swim(puzzle, slate, cell, way, swim) {
      ceiling_holds(puzzle, slate, ceilings, swim.cells[1..])
    }
  }
}

// On a full slate, a floor is no less than the real distance, and a ceiling is no more. So all
// three are the same.
proof fn bounds_meet(
  puzzle: Puzzle,
  slate: [Shade],
  floors: [Int?],
  ceilings: [Int?],
  distances: [Int?],
  cell: Int,
) {
  require is_all_clear(puzzle, slate, floors, ceilings) and not slate.has(:unshaded)
  require is_survey(puzzle, slate, distances) and puzzle.grid.has(cell)
  claim floors[cell] == distances[cell]
  claim if distances[cell] is some(distance) { is_at_most(ceilings[cell], distance) }

  floor_leads_out(puzzle, slate, floors, slate, distances, cell)
  floor_is_under_ceiling(puzzle, slate, floors, ceilings, cell)
  ceiling_is_under_distance(puzzle, slate, ceilings, distances, cell)
}

proof fn ceiling_is_under_distance(
  puzzle: Puzzle,
  slate: [Shade],
  ceilings: [Int?],
  distances: [Int?],
  cell: Int,
) {
  require are_ceilings(puzzle, slate, ceilings)
    and is_survey(puzzle, slate, distances)
    and puzzle.grid.has(cell)
  claim if distances[cell] is some(distance) { is_at_most(ceilings[cell], distance) }
  decreases max(distances[cell] else 0, 0)

  distance = distances[cell] else return
  prove every way: Direction {
    if is_best_way(puzzle.grid, distances, cell, way) { is_at_most(ceilings[cell], distance) }
  } by {
    if puzzle.grid.step(cell, way) is some(next) {
      ceiling_is_under_distance(puzzle, slate, ceilings, distances, next)
    }
  }
}

proof fn full_slate_is_solution(puzzle: Puzzle, slate: [Shade], floors: [Int?], ceilings: [Int?]) {
  require is_all_clear(puzzle, slate, floors, ceilings) and not slate.has(:unshaded)
  claim is_solution(puzzle, slate)

  distances = measure(puzzle, slate)
  prove every cell in 0..slate.size {
    floors[cell] == distances[cell]
      and if distances[cell] is some(distance) { is_at_most(ceilings[cell], distance) }
  } by {
    bounds_meet(puzzle, slate, floors, ceilings, distances, cell)
  }

  prove every cell in 0..slate.size {
    if puzzle.marker(cell) is some(marker) { tells_truth(marker, puzzle.grid, distances, cell) }
  } by {
    if puzzle.marker(cell) is some(marker) {
      prove every way: Direction {
        marker.points(way) == is_best_way(puzzle.grid, distances, cell, way)
      } by {
        no_way_is_too_short(puzzle, slate, floors, ceilings, cell, way)
      }
    }
  }
}
