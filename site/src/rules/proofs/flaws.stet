// Why each kind of flaw rules out every solution.
part of flaws

// A slate that has a flaw can't be finished, whatever is done with its unshaded cells.
proof fn flaw_is_fatal(
  puzzle: Puzzle,
  slate: [Shade],
  floors: [Int?],
  flaw: Flaw,
  finished: [Shade],
) {
  require are_floors(puzzle, slate, floors) and is_true_of(puzzle, slate, flaw)
  claim not completes(puzzle, slate, finished)

  if not completes(puzzle, slate, finished) { return }
  distances = measure(puzzle, finished)
  prove finished[flaw.cell] == :water
  prove if puzzle.marker(flaw.cell) is some(marker) {
    tells_truth(marker, puzzle.grid, distances, flaw.cell)
  }

  if distances[flaw.cell] is some(distance) {
    floor_holds(puzzle, slate, floors, finished, distances, flaw.cell, distance)
    floor_is_best_hope(puzzle, slate, floors, flaw.cell, distance)
    floor_is_best_hope(puzzle, slate, floors, flaw.cell, floors[flaw.cell] else 0)
    if flaw.fault is :too_far(hope) | :shortcut(_, _, hope) {
      floor_is_best_hope(puzzle, slate, floors, flaw.cell, hope.steps - 1)
    }
  }

  if flaw.fault is :shortcut(_, swim, _) {
    no_swim_is_shorter(puzzle, finished, distances, swim.cells[1..])
  }
}

// A cell with no floor that's beside one with a floor has to be a marker. So a pocket's only mouths
// are markers, and those are water.
proof fn pocket_is_shut(
  puzzle: Puzzle,
  slate: [Shade],
  floors: [Int?],
  cell: Int,
  pocket: [Int],
  has_mouth: Bool,
) {
  require are_floors(puzzle, slate, floors)
    and is_pocket(puzzle.grid, slate, cell, pocket)
    and slate[cell] == :water
  require every other in pocket {
    floors[other] is none and is_gathered(slate, floors, pocket, puzzle.grid.neighbors(other))
  }

  require has_mouth == any other in pocket {
    slate[other] == :water and is_mouth(puzzle.grid, slate, pocket, other)
  }

  claim is_true_of(puzzle, slate, Flaw {
    cell,
    fault: if has_mouth { :trapped(pocket) } else { :stranded(pocket) },
  })

  floors_are_hopes(puzzle, slate, floors)
  prove every other in pocket {
    not puzzle.is_exit(other) and every way: Direction {
      if puzzle.grid.step(other, way) is some(next)
          and slate[next] != :rock
          and not pocket.has(next) {
        floors[next] is not none and is_barred(puzzle, slate, other)
      }
    }
  } by {
    prove is_settled(puzzle, slate, floors, other)
  }
}

proof fn flaw_is_contradiction(puzzle: Puzzle, slate: [Shade], floors: [Int?], flaw: Flaw) {
  require are_floors(puzzle, slate, floors) and is_true_of(puzzle, slate, flaw)
  claim if fits(puzzle, slate) { is_contradicted(puzzle, slate, flaw.cell) }

  if flaw.fault is :shortcut(way, swim, hope) {
    floor_is_best_hope(puzzle, slate, floors, flaw.cell, hope.steps - 1)
    floor_is_best_hope(puzzle, slate, floors, flaw.cell, swim.steps)
    floor_is_best_hope(puzzle, slate, floors, flaw.cell, swim.steps - 1)
  }
}

proof fn stays_contradicted(puzzle: Puzzle, slate: [Shade], later: [Shade], cell: Int) {
  require keeps(slate, later) and is_contradicted(puzzle, slate, cell)
  claim is_contradicted(puzzle, later, cell)

  prove every steps: Int {
    if can_hope(puzzle, later, cell, steps) { can_hope(puzzle, slate, cell, steps) }
  } by {
    hope_only_fades(puzzle, slate, later, cell, steps)
  }
}
