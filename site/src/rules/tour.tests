import ./dives { dives }
import ./samples { puzzle_of, slate_of }

test "the lamp backs out of a dead end, and leaves by the nearest exit" {
  tour = plan_tour(puzzle_of("E . . E\n. . . ."), slate_of("~~~~ #~##"), 0)
  expect tour == [0, 1, 2, 3, 2, 1, 5, 1, 0]
}

test "the lamp lights all the water of every dive, and ends at an exit" {
  cave = dives[each(0..dives.size)].cave()
  tour = tour_of(cave)
  for cell, shade in cave.solution { expect tour.has(cell) == (shade == :water) }
  expect cave.puzzle.is_exit(tour[tour.size - 1])
}
