import ./rules/samples { puzzle_of, slate_of }

test "each kind of cell is described" {
  puzzle = puzzle_of("E . . ^v7\n< . . .")
  slate = slate_of("~~#~ ~.~.")
  expect [0, 1, 2, 3, 4, 5].map(cell => describe_cell(puzzle, slate, cell, true)) == [
    "A1: an exit.",
    "B1: water. So far it's 1 step from open air.",
    "C1: rock.",
    "D1: a double arrow north and south that says 7. It isn't joined to an exit yet.",
    "A2: an arrow west. So far it's 1 step from open air.",
    "B2: unshaded.",
  ]
}
