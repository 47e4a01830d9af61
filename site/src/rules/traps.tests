import ./samples { puzzle_of, slate_of }

fn dead_end_in(puzzle: Str, slate: Str) -> Reach? {
  smallest_dead_end(puzzle_of(puzzle), slate_of(slate))
}

fn reach(cell: Int, way: Direction, cells: [Int]) -> Reach {
  Reach { arrow: Arrow { cell, way }, cells }
}

test "a dead end is the cells that a swim along its arrow can reach" {
  expect dead_end_in("E . > . .", "~.~.#") == reach(2, :east, [2, 3])
  expect dead_end_in("E . > . E", "~.~.~") is none
}

test "a swim can't leave a marker by its side, or enter it from in front" {
  expect dead_end_in("E > . v E\n. . . . .", "~~.~~ ###.#") == reach(3, :south, [3, 8])
  expect dead_end_in("E > . <\n. . . ^", "~~.~ ###~") == reach(1, :east, [1, 2])
}

test "a swim can't get out by coming back to its marker" {
  expect dead_end_in("E >< .\n. . .", "~~. #..") == reach(1, :east, [1, 2, 5, 4])
}

test "of the arrows that lead into a dead end, the one that reaches the fewest cells is blamed" {
  expect dead_end_in("E > . > .", "~~.~.") == reach(3, :east, [3, 4])
  expect dead_end_in(". < . < E", ".~.~~") == reach(1, :west, [1, 0])
}

test "an arrow that's walled in isn't blamed" {
  expect dead_end_in("E > . . . > .", "~~..#~.") == reach(1, :east, [1, 2, 3])
}
