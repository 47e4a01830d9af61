// Why `find_floors` only has to look again at the neighbors of a cell whose floor has changed.
part of floors

proof fn stays_settled(
  puzzle: Puzzle,
  slate: [Shade],
  before: [Int?],
  waited: [Int],
  after: [Int?],
  waiting: [Int],
) {
  require waited.size > 0 and is_settled_but_for(puzzle, slate, before, waited)
  require after.size == before.size
  require every cell in 0..after.size { cell == waited[0] or after[cell] == before[cell] }
  require after[waited[0]] == floor_from_neighbors(puzzle, before, waited[0])
  require waiting == waited[1..] + puzzle.grid.neighbors(waited[0])
  claim is_settled_but_for(puzzle, slate, after, waiting)

  prove every cell in 0..slate.size {
    if not puzzle.grid.neighbors(waited[0]).has(cell) {
      floor_from_neighbors(puzzle, after, cell) == floor_from_neighbors(puzzle, before, cell)
    }
  } by {
    prove every way: Direction { puzzle.grid.step(cell, way) != waited[0] } by {
      steps_reverse(puzzle.grid, cell, way)
    }
  }
}

proof fn stays_supported(
  puzzle: Puzzle,
  slate: [Shade],
  before: [Int?],
  after: [Int?],
  changed: Int,
) {
  require are_supported(puzzle, slate, before)
    and puzzle.grid.has(changed)
    and slate[changed] != :rock
  require floor_from_neighbors(puzzle, before, changed) is some(floor)
    and not is_at_most(before[changed], floor)
  require after == before.with_item_at(changed, floor_from_neighbors(puzzle, before, changed))
  claim are_supported(puzzle, slate, after)
}

// Each is at most a marker's number, and a step for each cell that has been reached.
pub spec fn are_bounded(distances: [Int?]) -> Bool {
  every distance in distances {
    0 <= (distance else 0) <= Size.largest() + distances.count(other => other is not none)
  }
}
