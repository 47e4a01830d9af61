// Why `follow` finds just the cells that a swim can reach.
part of traps

// Each step that a swim could take from `cell`, by one of these ways, is to one of the `cells`.
spec fn is_followed(
  puzzle: Puzzle,
  slate: [Shade],
  arrow: Arrow,
  cells: [Int],
  cell: Int,
  ways: [Direction],
) -> Bool {
  every way in ways {
    if puzzle.grid.step(cell, way) is some(next)
        and is_fair_step(puzzle, slate, cell, next)
        and (if cell == arrow.cell { way == arrow.way }) {
      cells.has(next)
    }
  }
}

proof fn swims_on(puzzle: Puzzle, slate: [Shade], arrow: Arrow, cell: Int, next: Int) {
  require can_swim_to(puzzle, slate, arrow, cell)
  require is_fair_step(puzzle, slate, cell, next) and next != arrow.cell
  require if cell == arrow.cell { puzzle.grid.step(cell, arrow.way) == next }

  claim can_swim_to(puzzle, slate, arrow, next)

  prove every swim: Swim {
    if is_swim_along(puzzle, slate, arrow, swim) and swim.end() == cell {
      can_swim_to(puzzle, slate, arrow, next)
    }
  } by {
    prove is_swim_along(puzzle, slate, arrow, Swim { cells: swim.cells + [next] })
  }
}

proof fn stays_within(
  puzzle: Puzzle,
  slate: [Shade],
  arrow: Arrow,
  cells: [Int],
  swim: Swim,
  i: Int,
) {
  require cells.has(arrow.cell)
  require every cell in cells {
    is_followed(puzzle, slate, arrow, cells, cell, Direction.all)
  }

  require is_swim_along(puzzle, slate, arrow, swim) and 0 <= i < swim.cells.size
  claim cells.has(swim.cells[i])
  decreases i

  if i > 0 { stays_within(puzzle, slate, arrow, cells, swim, i - 1) }
}
