import random
import ./samples { puzzle_of, random_map, slate_of }

test "distances count steps through water, round rock, to the nearer exit" {
  puzzle = puzzle_of("E . . . .\n. . . . .\n. . . . E")
  slate = slate_of("~#~~~ ~#~#~ ~~~.~")
  expect measure(puzzle, slate).map(distance => distance else -1)
    == [0, -1, 4, 3, 2, 1, -1, 5, -1, 1, 2, 3, 4, -1, 0]
  expect shortest_swim(puzzle, slate, 7) == [7, 2, 3, 4, 9, 14]
}

test "water that only touches at a corner isn't connected" {
  puzzle = puzzle_of("E .\n. .")
  expect measure(puzzle, slate_of("~# #~"))[3] is none
  expect shortest_swim(puzzle, slate_of("~# #~"), 3) is none
}

// Works from rows and columns, and goes over every pair of cells until nothing changes.
fn measure_slowly(puzzle: Puzzle, slate: [Shade]) -> Distances {
  var distances: Distances = puzzle.clues.map(clue => if clue is :exit { some(0) } else { none })
  for _ in 0..slate.size {
    for from in 0..slate.size {
      for to in 0..slate.size {
        if slate[from] != :water or puzzle.grid.gap(from, to) != 1 { continue }
        through = (distances[to] else continue) + 1
        distances[from] = min(through, distances[from] else through)
      }
    }
  }

  distances
}

test "the flood agrees with a slow model" (seed: u16) {
  var rng = random.new(seed)
  grid = Grid(rng.between(1, 5), rng.between(1, 5))
  (puzzle, slate) = random_map(edit rng, grid)
  expect measure(puzzle, slate) == measure_slowly(puzzle, slate)
}
