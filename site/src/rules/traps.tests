import ./samples { puzzle_of, slate_of }

fn dead_end_in(puzzle: Str, slate: Str) -> Reach? {
  smallest_dead_end(puzzle_of(puzzle), slate_of(slate))
}

fn reach(cell: Int, way: Direction, cells: [Int]) -> Reach {
  Reach { arrow: Arrow { cell, way }, cells }
}

test "a dead end is the cells that a swim along its arrow can reach" {
  expect dead_end_in("E . > . .", "~.~.#") == reach(2, :east, [2, 3])
  expect dead_end_in("E . > . E", "~.~.~") is none
}

test "a swim can't leave a marker by its side, or enter it from in front" {
  expect dead_end_in("E > . v E\n. . . . .", "~~.~~ ###.#") == reach(3, :south, [3, 8])
  expect dead_end_in("E > . <\n. . . ^", "~~.~ ###~") == reach(1, :east, [1, 2])
}

test "a swim can't get out by coming back to its marker" {
  expect dead_end_in("E >< .\n. . .", "~~. #..") == reach(1, :east, [1, 2, 5, 4])
}

test "of the arrows that lead into a dead end, the one that reaches the fewest cells is blamed" {
  expect dead_end_in("E > . > .", "~~.~.") == reach(3, :east, [3, 4])
  expect dead_end_in(". < . < E", ".~.~~") == reach(1, :west, [1, 0])
}

test "an arrow that's walled in isn't blamed" {
  expect dead_end_in("E > . . . > .", "~~..#~.") == reach(1, :east, [1, 2, 3])
}

test "double arrows that have to pass each other are a circle" {
  puzzle = puzzle_of("E . . E\n^v . . ^v\n. . . .")
  expect find_trap(puzzle, slate_of("~##~ ~..~ .##.")) == :dead_end(reach(4, :south, [4, 8]))
  expect find_trap(puzzle, slate_of("~##~ ~..~ ....")) == :circle([
    reach(4, :south, [4, 8, 9, 5, 10, 6, 11, 7]),
    reach(7, :south, [7, 11, 10, 6, 9, 5, 8, 4]),
  ])
  expect smallest_circle(puzzle, slate_of("~..~ ~..~ ....")) is none
}

test "a double arrow that only leads into a circle isn't part of it" {
  puzzle = puzzle_of("E >< . v . .\nE . . . . E\n^v . . . . ^v\n. . . . . .")
  trap = find_trap(puzzle, slate_of("~~.~## ~##.#~ ~....~ ......"))
  expect trap is :circle(legs) and legs.map(leg => leg.arrow.cell) == [12, 17]
}
