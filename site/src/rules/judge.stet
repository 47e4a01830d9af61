// Judging a map by its markers.
import ./grid { Direction, Grid }
import ./puzzle { Marker, Puzzle, Shade }
import ./survey { beyond, is_best_way, measure }

// The rules of the game. Every cell is shaded, all water connects to an exit, and every marker is
// true.
pub spec fn obeys_rules(puzzle: Puzzle, slate: [Shade], distances: [Int?]) -> Bool {
  every cell, shade in slate {
    shade != :unshaded
      and (shade == :water) == (distances[cell] is not none)
      and (if puzzle.has_clue(cell) { shade == :water })
      and (if puzzle.clues[cell] is :marker(marker) {
        tells_truth(marker, puzzle.grid, distances, cell)
      })
  }
}

// A marker points every way that's one step nearer an exit, and no other. So a single arrow is the
// one strictly best way, and a double arrow is a tie between exactly two.
pub spec fn tells_truth(marker: Marker, grid: Grid, distances: [Int?], cell: Int) -> Bool {
  here = distances[cell] else return false
  here > 0
    and (if marker.distance is some(given) { given == here })
    and (every way: Direction {
      (way == marker.way or way == marker.tied_way)
        == (beyond(grid, distances, cell, way) == here - 1)
    })
}

pub fn is_true(marker: Marker, grid: Grid, distances: [Int?], cell: Int) -> Bool {
  require 0 <= cell < distances.size
  claim result == tells_truth(marker, grid, distances, cell)

  here = distances[cell] else return false
  (marker.distance else here) == here
    and Direction.all.all(way => marker.points(way) == is_best_way(grid, distances, cell, way))
}

pub fn is_solution(puzzle: Puzzle, slate: [Shade]) -> Bool {
  claim result
    == (slate.size == puzzle.grid.size and obeys_rules(puzzle, slate, measure(puzzle, slate)))

  if slate.size != puzzle.grid.size { return false }
  distances = measure(puzzle, slate)
  for cell, shade in slate {
    is_in_order = match shade {
      :unshaded => false
      :rock => not puzzle.has_clue(cell)
      :water => match puzzle.marker(cell) {
        some(marker) => is_true(marker, puzzle.grid, distances, cell)
        none => distances[cell] is not none
      }
    }

    if not is_in_order { return false }
  }

  true
}
