// Why `reach_along` finds just the cells that a swim can reach, and no dead end is smaller than the
// one that's blamed.
part of traps

// Each step that a swim could take from `cell`, by one of these ways, is to one of the `cells`.
spec fn is_explored(
  puzzle: Puzzle,
  slate: [Shade],
  arrow: Arrow,
  cells: [Int],
  cell: Int,
  ways: [Direction],
) -> Bool {
  every way in ways {
    if puzzle.grid.step(cell, way) is some(next)
        and is_fair_step(puzzle, slate, cell, next)
        and (if cell == arrow.cell { way == arrow.way }) {
      cells.has(next)
    }
  }
}

proof fn swims_on(puzzle: Puzzle, slate: [Shade], arrow: Arrow, cell: Int, next: Int) {
  require can_swim_to(puzzle, slate, arrow, cell)
  require is_fair_step(puzzle, slate, cell, next) and next != arrow.cell
  require if cell == arrow.cell { puzzle.grid.step(cell, arrow.way) == next }

  claim can_swim_to(puzzle, slate, arrow, next)

  prove every swim: Swim {
    if is_swim_along(puzzle, slate, arrow, swim) and swim.end() == cell {
      can_swim_to(puzzle, slate, arrow, next)
    }
  } by {
    prove is_swim_along(puzzle, slate, arrow, Swim { cells: swim.cells + [next] })
  }
}

proof fn stays_within(
  puzzle: Puzzle,
  slate: [Shade],
  arrow: Arrow,
  cells: [Int],
  swim: Swim,
  i: Int,
) {
  require cells.has(arrow.cell)
  require every cell in cells {
    is_explored(puzzle, slate, arrow, cells, cell, Direction.all)
  }

  require is_swim_along(puzzle, slate, arrow, swim) and 0 <= i < swim.cells.size
  claim cells.has(swim.cells[i])
  decreases i

  if i > 0 { stays_within(puzzle, slate, arrow, cells, swim, i - 1) }
}

spec fn are_listed_once(puzzle: Puzzle, cells: [Int]) -> Bool {
  cells.all_distinct(it => it) and every cell in cells { puzzle.grid.has(cell) }
}

spec fn has_arrows_of(puzzle: Puzzle, arrows: [Arrow], cell: Int, ways: [Direction]) -> Bool {
  every way in ways {
    if puzzle.grid.has(cell) and puzzle.marker(cell) is some(marker) and marker.points(way) {
      arrows.has(Arrow { cell, way })
    }
  }
}

spec fn are_dead_ends(puzzle: Puzzle, slate: [Shade], reaches: [Reach]) -> Bool {
  every reach in reaches {
    is_to_blame(puzzle, slate, reach.arrow)
      and is_reach(puzzle, slate, reach)
      and reach.cells.all_distinct(it => it)
  }
}

proof fn none_is_smaller(puzzle: Puzzle, slate: [Shade], dead_ends: [Reach], smallest: Reach) {
  require are_dead_ends(puzzle, slate, dead_ends) and dead_ends.has(smallest)
  require every reach in dead_ends { smallest.cells.size <= reach.cells.size }
  require every arrow: Arrow {
    if is_to_blame(puzzle, slate, arrow) {
      any reach in dead_ends { reach.arrow == arrow }
    }
  }

  claim is_smallest_dead_end(puzzle, slate, smallest)

  prove every other: Reach {
    if is_to_blame(puzzle, slate, other.arrow) and is_reach(puzzle, slate, other) {
      smallest.cells.size <= other.cells.size
    }
  } by {
    if dead_ends.first_where(reach => reach.arrow == other.arrow) is some(reach) {
      pigeonhole(reach.cells, it => it, other.cells)
    }
  }
}
