// Why each kind of flaw rules out every solution.
part of flaws

// What a flaw says about the slate.
spec fn is_real(puzzle: Puzzle, slate: [Shade], floors: [Int?], flaw: Flaw) -> Bool {
  cell = flaw.cell
  if slate.size != puzzle.grid.size or floors.size != slate.size or not puzzle.grid.has(cell) {
    return false
  }

  floor = floors[cell]
  match flaw.fault {
    :blocked(way) => puzzle.marker(cell) is some(marker)
      and marker.points(way)
      and is_walled(puzzle, slate, cell, way)
    :stranded(_) | :trapped(_) => slate[cell] == :water and floor is none
    :too_far(_) => puzzle.given_distance(cell) is some(distance) and not is_at_most(floor, distance)
    :shortcut(way, swim, _) => puzzle.marker(cell) is some(marker)
      and floor is some(least)
      and is_sure_swim(puzzle, slate, cell, way, swim)
      and is_too_short(marker.points(way), swim.steps, least)
  }
}

// A slate that has a flaw can't be finished, whatever is done with its unshaded cells.
proof fn flaw_is_fatal(
  puzzle: Puzzle,
  slate: [Shade],
  floors: [Int?],
  flaw: Flaw,
  finished: [Shade],
) {
  require is_settled_but_for(puzzle, slate, floors, []) and is_real(puzzle, slate, floors, flaw)
  claim not completes(puzzle, slate, finished)

  if not completes(puzzle, slate, finished) { return }
  distances = measure(puzzle, finished)
  prove finished[flaw.cell] == :water
  prove if puzzle.marker(flaw.cell) is some(marker) {
    tells_truth(marker, puzzle.grid, distances, flaw.cell)
  }

  if distances[flaw.cell] is some(distance) {
    floor_holds(puzzle, slate, floors, finished, distances, flaw.cell, distance)
  }

  if flaw.fault is :shortcut(_, swim, _) {
    no_swim_is_shorter(puzzle, finished, distances, swim.cells[1..])
  }
}
