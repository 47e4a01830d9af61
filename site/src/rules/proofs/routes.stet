// Why `find_ceilings` ends with each ceiling as low as it can be, and why a swim can follow them.
part of routes

// The cells that are `waiting` have yet to pass their ceilings on.
spec fn are_ceilings_but_for(
  puzzle: Puzzle,
  slate: [Shade],
  ceilings: [Int?],
  waiting: [Int],
) -> Bool {
  slate.size == puzzle.grid.size
    and ceilings.size == slate.size
    and are_bounded(ceilings)
    and (every cell in waiting { puzzle.grid.has(cell) and ceilings[cell] is not none })
    and (every cell in 0..slate.size { has_grounds(puzzle, slate, ceilings, cell) })
    and (every cell in 0..slate.size {
      is_passed_on(puzzle.grid, slate, ceilings, cell) or waiting.has(cell)
    })
}

spec fn is_capped_toward(
  grid: Grid,
  slate: [Shade],
  ceilings: [Int?],
  cell: Int,
  ways: [Direction],
  ceiling: Int,
) -> Bool {
  every way in ways {
    if grid.step(cell, way) is some(next) and slate.get(next) == Shade.water {
      beyond(grid, ceilings, cell, way) is some(there) and there <= ceiling
    }
  }
}

// More cells have a ceiling, or else the ceilings add up to less.
spec fn is_lower(after: [Int?], before: [Int?]) -> Bool {
  after.count(it => it is none) < before.count(it => it is none)
    or (after.count(it => it is none) == before.count(it => it is none)
      and after.sum(it => it else 0) < before.sum(it => it else 0))
}

proof fn stays_capped(
  puzzle: Puzzle,
  slate: [Shade],
  before: [Int?],
  waiting: [Int],
  way: Direction,
  next: Int,
  ceiling: Int,
) {
  require are_ceilings_but_for(puzzle, slate, before, waiting) and waiting.size > 0
  require puzzle.grid.step(waiting[0], way) == next and before[waiting[0]] == ceiling - 1
  require slate[next] == :water and not is_at_most(before[next], ceiling)

  spec after = before.with_item_at(next, some(ceiling))
  claim are_ceilings_but_for(puzzle, slate, after, waiting + [next]) and is_lower(after, before)

  neighbors_are_mutual(puzzle.grid, waiting[0], next)
}

proof fn ceiling_has_a_way(puzzle: Puzzle, slate: [Shade], ceilings: [Int?], cell: Int) {
  require are_ceilings(puzzle, slate, ceilings) and puzzle.grid.has(cell)
  require ceilings[cell] != puzzle.given_distance(cell)
  claim any way: Direction { is_best_way(puzzle.grid, ceilings, cell, way) }
}
