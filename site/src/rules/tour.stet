// The route by which the lamp shows off a finished map.
import ./cave { Cave }
import ./passages { is_joined_up, joined_water_shares_fate, loop_has_water }
import ./puzzle { Puzzle, Shade }
import ./survey { is_swim, measure, measured_water_gets_out, shortest_swim, swim_shares_fate }

part proofs/tour

// The lamp goes in by an exit, lights all the water, and leaves by an exit.
pub fn tour_of(cave: Cave) -> List<Int> {
  claim is_swim(cave.puzzle.grid, cave.solution, result)
  claim every cell, shade in cave.solution { result.has(cell) == (shade == :water) }
  claim cave.puzzle.is_exit(result[0]) and cave.puzzle.is_exit(result[result.size - 1])
  claim never panics
  claim terminates

  proof cave_has_exit(cave)
  plan_tour(cave.puzzle, cave.solution, cave.puzzle.exit_cells()[0])
}

// It goes in at `entrance`, keeps heading for the nearest water that it hasn't lit, and at last
// follows the arrows out.
pub fn plan_tour(puzzle: Puzzle, slate: [Shade], entrance: Int) -> List<Int> {
  require slate.size == puzzle.grid.size and puzzle.grid.has(entrance) and slate[entrance] == :water
  claim is_swim(puzzle.grid, slate, result) and result[0] == entrance
  claim if is_joined_up(puzzle.grid, slate) {
    every cell, shade in slate { shade != :water or result.has(cell) }
  }

  claim if puzzle.is_exit(entrance) { puzzle.is_exit(result[result.size - 1]) }
  claim never panics
  claim terminates

  var tour: List<Int> = [entrance]
  loop {
    invariant is_swim(puzzle.grid, slate, tour) and tour[0] == entrance
    decreases count_unlit(tour, slate.size)

    unlit = puzzle.grid.cells_where(cell => slate[cell] == :water and not tour.has(cell))
    goals = Puzzle.with_exits(puzzle.grid, unlit)
    proof if is_joined_up(puzzle.grid, slate) {
      joined_water_shares_fate(goals, slate, measure(goals, slate))
    }

    leg = shortest_swim(goals, slate, tour[tour.size - 1]) else break
    spec before = tour
    tour.extend(leg[1..])
    proof lights_more(before, tour, leg[leg.size - 1], slate.size)
  }

  proof swim_shares_fate(puzzle, slate, measure(puzzle, slate), tour)
  if shortest_swim(puzzle, slate, tour[tour.size - 1]) is some(way_out) {
    tour.extend(way_out[1..])
  }

  tour
}
