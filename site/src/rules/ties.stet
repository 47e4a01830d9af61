// Why a dotted route is the best, when the slate seems to have a better one.
import ./floors { find_floors, is_at_most }
import ./grid { Direction }
import ./puzzle { Puzzle, Shade }
import ./routes { Route }
import ./traps { step_with_arrows }

// The double arrows by whose shorter way a swim would seem to beat `hope`, with the nearest first.
// The swim sets off as `hope` does, unless it may go `either_way` from a double arrow.
pub fn tempting_doubles(
  puzzle: Puzzle,
  slate: [Shade],
  hope: Route,
  either_way: Bool,
) -> List<Int> {
  require slate.size == puzzle.grid.size and hope.cells.size > 0 and puzzle.grid.has(hope.cells[0])
  claim every cell in result { puzzle.grid.has(cell) }
  claim never panics
  claim terminates

  floors = find_floors(puzzle, slate)
  var front: List<Int> = [hope.cells[0]], seen = Set.of(front), doubles = List<Int>()
  for steps in 1..slate.size {
    var next_front = List<Int>()
    for cell in front {
      // A swim ends at an exit, or at a number that can be met.
      if puzzle.given_distance(cell) is some(given) and floors[cell] == given { continue }
      for way in Direction.all {
        next = step_with_arrows(puzzle, slate, cell, way) else continue
        if steps == 1 and not either_way and hope.cells.get(1) != next { continue }

        // Only a double arrow can be more than a step farther out than a cell that it leads to.
        if floors[next] is some(floor)
            and steps + floor < hope.steps
            and not is_at_most(floors[cell], floor + 1) {
          doubles.push(cell)
        } else if seen.add(next) {
          next_front.push(next)
        }
      }
    }

    front = next_front
  }

  doubles
}
