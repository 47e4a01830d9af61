import ./samples { puzzle_of, slate_of }

fn floors_of(puzzle: Str, slate: Str) -> List<Int> {
  find_floors(puzzle_of(puzzle), slate_of(slate)).map(floor => floor else -1)
}

test "unshaded cells count as water, and rock doesn't" {
  expect floors_of("E . .\n. . .", "~#. ...") == [0, -1, 4, 1, 2, 3]
  expect floors_of("E . .", "~#.") == [0, -1, -1]
}

test "a swim has to leave a marker by its arrow" {
  expect floors_of("E v .\n. . .", "~~. ...") == [0, 3, 4, 1, 2, 3]
  expect floors_of("E > .", "~~.") == [0, -1, -1]
}

test "a marker's distance raises the floors behind it" {
  expect floors_of("E . <6 .", "~.~.") == [0, 1, 6, 7]
}

test "a double arrow is as far away as its worse way" {
  expect floors_of("E >< . . E", "~~..~") == [0, 3, 2, 1, 0]
}
