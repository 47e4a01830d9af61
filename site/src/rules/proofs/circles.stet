// Why trapped water that has no dead end always has a circle of double arrows.
//
// A swim from a cell that has no floor to an exit has to step onto a floor somewhere. Only a double
// arrow that has a floor on one side can be where it does.
part of traps

// The cells that have no floor, though one of their arrows points at one.
spec fn are_doubles(puzzle: Puzzle, floors: [Int?], doubles: [Int]) -> Bool {
  floors.size == puzzle.grid.size and every cell: Int {
    doubles.has(cell)
      == (puzzle.grid.has(cell) and floors[cell] is none and any way: Direction {
        puzzle.marker(cell) is some(marker)
          and marker.points(way)
          and beyond(puzzle.grid, floors, cell, way) is not none
      })
  }
}

spec fn is_inward(puzzle: Puzzle, floors: [Int?], arrow: Arrow) -> Bool {
  is_arrow(puzzle, arrow) and beyond(puzzle.grid, floors, arrow.cell, arrow.way) is none
}

proof fn doubles_are_found(puzzle: Puzzle, floors: [Int?], outward: [Arrow], doubles: [Int]) {
  require floors.size == puzzle.grid.size
  require every arrow: Arrow {
    outward.has(arrow) == (is_arrow(puzzle, arrow) and not is_inward(puzzle, floors, arrow))
  }

  require every arrow in outward { floors[arrow.cell] is not none or doubles.has(arrow.cell) }
  require every cell in doubles {
    any arrow in outward { arrow.cell == cell and floors[cell] is none }
  }

  claim are_doubles(puzzle, floors, doubles)
}

// It has the cells that a swim along its arrow can reach, as far as the `stops`.
spec fn is_explored_to(puzzle: Puzzle, slate: [Shade], reach: Reach, stops: [Int]) -> Bool {
  reach.cells.first() == reach.arrow.cell
    and (every cell in reach.cells { can_swim_to(puzzle, slate, reach.arrow, cell) })
    and (every cell in reach.cells {
      (stops.has(cell) and cell != reach.arrow.cell)
        or is_explored(puzzle, slate, reach.arrow, reach.cells, cell, Direction.all)
    })
}

// From its `i`th cell on, the swim comes to one of the `doubles` while it's still among `cells`.
proof fn meets_a_double(
  puzzle: Puzzle,
  slate: [Shade],
  floors: [Int?],
  doubles: [Int],
  reach: Reach,
  swim: Swim,
  i: Int,
) {
  require are_floors(puzzle, slate, floors)
    and are_doubles(puzzle, floors, doubles)
    and fits(puzzle, slate)
  require is_inward(puzzle, floors, reach.arrow) and is_explored_to(puzzle, slate, reach, doubles)
  require gets_out(puzzle, slate, reach.arrow, swim) and 0 <= i < swim.cells.size
  require reach.cells.has(swim.cells[i])
    and puzzle.grid.has(swim.cells[i])
    and floors[swim.cells[i]] is none
  claim any cell in doubles {
    cell != reach.arrow.cell and reach.cells.has(cell) and swim.cells.has(cell)
  }

  decreases swim.cells.size - i

  cell = swim.cells[i]
  prove is_settled(puzzle, slate, floors, cell)
  if i > 0 and doubles.has(cell) { return }
  prove i + 1 < swim.cells.size
  next = swim.cells[i + 1]
  prove is_fair_step(puzzle, slate, cell, next)
  prove reach.cells.has(next)
  prove floors[next] is none
  meets_a_double(puzzle, slate, floors, doubles, reach, swim, i + 1)
}

// A marker that has no floor has an arrow with none beyond it.
proof fn has_an_inward_way(puzzle: Puzzle, slate: [Shade], floors: [Int?], cell: Int) {
  require are_floors(puzzle, slate, floors) and fits(puzzle, slate)
  require puzzle.grid.has(cell) and puzzle.marker(cell) is not none and floors[cell] is none
  claim any way: Direction { is_inward(puzzle, floors, Arrow { cell, way }) }
}

// A marker that's beside a floor isn't walled in. So with no dead ends, each of its ways gets out.
proof fn has_a_way_out(puzzle: Puzzle, slate: [Shade], floors: [Int?], arrow: Arrow) {
  require are_floors(puzzle, slate, floors)
    and fits(puzzle, slate)
    and has_no_dead_end(puzzle, slate)
  require is_inward(puzzle, floors, arrow)
  require any way: Direction { beyond(puzzle.grid, floors, arrow.cell, way) is not none }
  claim any swim: Swim { gets_out(puzzle, slate, arrow, swim) }

  distances = measure_flooded(puzzle, slate)
  prove every way: Direction {
    if beyond(puzzle.grid, floors, arrow.cell, way) is not none {
      distances[arrow.cell] is not none
    }
  } by {
    if puzzle.grid.step(arrow.cell, way) is some(next) {
      floor_leads_out(puzzle, slate, floors, flooded(slate), distances, next)
      neighbors_are_mutual(puzzle.grid, arrow.cell, next)
    }
  }
}

proof fn there_is_a_double(
  puzzle: Puzzle,
  slate: [Shade],
  floors: [Int?],
  doubles: [Int],
  arrow: Arrow,
) {
  require are_floors(puzzle, slate, floors)
    and are_doubles(puzzle, floors, doubles)
    and fits(puzzle, slate)
  require has_no_dead_end(puzzle, slate)
    and is_barred(puzzle, slate, arrow.cell)
    and is_inward(puzzle, floors, arrow)
  claim doubles.size > 0

  floors_are_hopes(puzzle, slate, floors)
  has_a_way_out(puzzle, slate, floors, arrow)
  reach = reach_along(puzzle, slate, arrow, stops: doubles)
  prove every swim: Swim {
    if gets_out(puzzle, slate, arrow, swim) { doubles.size > 0 }
  } by {
    meets_a_double(puzzle, slate, floors, doubles, reach, swim, 0)
  }
}

proof fn leg_passes_another(
  puzzle: Puzzle,
  slate: [Shade],
  floors: [Int?],
  doubles: [Int],
  legs: [Reach],
  leg: Reach,
) {
  require are_floors(puzzle, slate, floors)
    and are_doubles(puzzle, floors, doubles)
    and fits(puzzle, slate)
  require has_no_dead_end(puzzle, slate)
  require every cell in doubles {
    any other in legs { other.arrow.cell == cell }
  }

  require doubles.has(leg.arrow.cell)
    and is_inward(puzzle, floors, leg.arrow)
    and is_explored_to(puzzle, slate, leg, doubles)
  claim is_leg(puzzle, slate, leg, legs)

  has_a_way_out(puzzle, slate, floors, leg.arrow)
  prove every swim: Swim {
    if gets_out(puzzle, slate, leg.arrow, swim) {
      any other in legs { comes_to(leg, other) and swim.cells.has(other.arrow.cell) }
    }
  } by {
    meets_a_double(puzzle, slate, floors, doubles, leg, swim, 0)
  }
}

proof fn legs_pass_each_other(
  puzzle: Puzzle,
  slate: [Shade],
  floors: [Int?],
  doubles: [Int],
  inward: [Arrow],
  legs: [Reach],
) {
  require are_floors(puzzle, slate, floors) and are_doubles(puzzle, floors, doubles)
  require every arrow: Arrow {
    inward.has(arrow) == (doubles.has(arrow.cell) and is_inward(puzzle, floors, arrow))
  }

  require legs.size == inward.size
  require every i, leg in legs {
    leg.arrow == inward[i] and is_explored_to(puzzle, slate, leg, doubles)
  }

  claim if is_trapping(puzzle, slate) and has_no_dead_end(puzzle, slate) {
    legs.size > 0 and every leg in legs { is_leg(puzzle, slate, leg, legs) }
  }

  if not is_trapping(puzzle, slate) or not has_no_dead_end(puzzle, slate) { return }
  prove every cell in doubles {
    any other in legs { other.arrow.cell == cell }
  } by {
    has_an_inward_way(puzzle, slate, floors, cell)
  }

  prove every cell in 0..slate.size {
    if is_barred(puzzle, slate, cell) { doubles.size > 0 }
  } by {
    floors_are_hopes(puzzle, slate, floors)
    prove every way: Direction {
      if is_inward(puzzle, floors, Arrow { cell, way }) { doubles.size > 0 }
    } by {
      there_is_a_double(puzzle, slate, floors, doubles, Arrow { cell, way })
    }
  }

  prove doubles.has(doubles[0])
  prove every i, leg in legs { is_leg(puzzle, slate, leg, legs) } by {
    prove inward.has(inward[i])
    leg_passes_another(puzzle, slate, floors, doubles, legs, leg)
  }
}

// It's the least part of the `legs` that has `first` and keeps to itself.
spec fn is_onward(first: Reach, legs: [Reach], found: [Reach]) -> Bool {
  is_gathered_from(first, legs, found) and is_among(found, legs) and keeps_to_itself(found, legs)
}

spec fn is_gathered_from(first: Reach, legs: [Reach], found: [Reach]) -> Bool {
  found.first() == first
    and found.all_distinct(it => it)
    and (every leg in found { leg == first or legs.has(leg) })
    and (every part: List<Reach> {
      if part.has(first) and keeps_to_itself(part, legs) { is_among(found, part) }
    })
}

spec fn has_all_next(found: [Reach], leg: Reach, legs: [Reach]) -> Bool {
  every other in legs {
    if leg.cells.has(other.arrow.cell) { found.has(other) }
  }
}

// A part of the smallest circle that kept to itself would be a circle too, and can't be smaller.
proof fn smallest_is_circle(
  puzzle: Puzzle,
  slate: [Shade],
  legs: [Reach],
  circles: [List<Reach>],
  smallest: [Reach],
) {
  require circles.size == legs.size
  require every i, circle in circles {
    is_onward(legs[i], legs, circle) and smallest.size <= circle.size
  }

  require smallest.size > 0 and is_among(smallest, legs) and keeps_to_itself(smallest, legs)
  claim if (every leg in legs { is_leg(puzzle, slate, leg, legs) }) {
    is_circle(puzzle, slate, smallest)
  }

  prove every leg in smallest {
    if is_leg(puzzle, slate, leg, legs) { is_leg(puzzle, slate, leg, smallest) }
  }

  prove every part: List<Reach> {
    if part.size > 0 and is_among(part, smallest) and keeps_to_itself(part, smallest) {
      is_among(smallest, part)
    }
  } by {
    prove keeps_to_itself(part, legs) and part.has(part[0]) and legs.has(part[0])
    if legs.find(part[0]) is some(i) {
      prove is_among(circles[i], part)
      pigeonhole(circles[i], it => it, smallest)
    }
  }
}
