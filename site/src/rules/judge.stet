// Judging a map by its markers.
import ./grid { Direction, Grid }
import ./puzzle { Marker, Puzzle, Shade }
import ./survey { is_best_way, measure }

// A marker is true if it points every best way and no other, and any distance on it is exact.
pub fn is_true(marker: Marker, grid: Grid, distances: [Int?], cell: Int) -> Bool {
  here = distances[cell] else return false
  (marker.distance else here) == here
    and Direction.all.all(way => marker.points(way) == is_best_way(grid, distances, cell, way))
}

// Whether every cell is shaded, all the water reaches an exit, and every marker is true.
pub fn is_solution(puzzle: Puzzle, slate: [Shade]) -> Bool {
  claim result
    == (slate.size == puzzle.grid.size
      and every cell in 0..slate.size { is_in_order(puzzle, slate, measure(puzzle, slate), cell) })

  if slate.size != puzzle.grid.size { return false }
  distances = measure(puzzle, slate)
  for cell in 0..slate.size {
    if not is_in_order(puzzle, slate, distances, cell) { return false }
  }

  true
}

// Whether one cell is as it should be in a finished map.
pub fn is_in_order(puzzle: Puzzle, slate: [Shade], distances: [Int?], cell: Int) -> Bool {
  match slate[cell] {
    :unshaded => false
    :rock => not puzzle.has_clue(cell)
    :water => match puzzle.marker(cell) {
      some(marker) => is_true(marker, puzzle.grid, distances, cell)
      none => distances[cell] is not none
    }
  }
}
