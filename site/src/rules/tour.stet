// The route by which the lamp shows off a finished map.
import ./puzzle { Puzzle, Shade }
import ./survey { is_swim, shortest_swim }

// It goes in at `entrance`, keeps heading for the nearest water that it hasn't lit, and at last
// follows the arrows out.
pub fn plan_tour(puzzle: Puzzle, slate: [Shade], entrance: Int) -> List<Int> {
  require slate.size == puzzle.grid.size and puzzle.grid.has(entrance) and slate[entrance] == :water
  claim is_swim(puzzle.grid, slate, result) and result[0] == entrance

  var tour: List<Int> = [entrance]
  loop {
    unlit = puzzle.grid.cells_where(cell => slate[cell] == :water and not tour.has(cell))
    leg = shortest_swim(Puzzle.with_exits(puzzle.grid, unlit), slate, tour[tour.size - 1])
      else break
    tour.extend(leg[1..])
  }

  if shortest_swim(puzzle, slate, tour[tour.size - 1]) is some(way_out) {
    tour.extend(way_out[1..])
  }

  tour
}
