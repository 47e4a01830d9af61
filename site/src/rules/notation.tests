test "a puzzle's exits, arrows and distances are read" {
  puzzle = read_puzzle("E . <2\n. ^<12 v") else panic("unreadable")
  expect puzzle.grid == Grid(3, 2)
  expect puzzle.exit_cells() == [0] and puzzle.marker_cells() == [2, 4, 5]
  expect puzzle.marker(2) == Marker { way: :west, distance: 2 }
  expect puzzle.marker(4) == Marker { way: :north, tied_way: :west, distance: 12 }
  expect puzzle.marker(5) == Marker { way: :south }
  expect write_slate(puzzle.fresh_slate()) == "~.~.~~"
  expect read_puzzle(write_puzzle(puzzle)) == puzzle
}

test "a puzzle that's malformed is refused" {
  expect read_puzzle(each("", "E .\n.", "E x", "E 7", "E ^>v", "E ^^", "E <-1", "E <1x")) is none
}

test "a slate reads back as it was written" (slate: List<Shade>) {
  expect read_slate(write_slate(slate)) == slate
}

expect read_slate("~#\n .") == [Shade.water, :rock, :unshaded]
expect read_slate("~?") is none

test "work reads back as it was written" (work: Work) { expect read_work(write_work(work)) == work }

test "a slate that was saved before there were trials reads as work without one" (
  slate: List<Shade>,
) {
  expect read_work(write_slate(slate)) == Work { slate }
}

expect write_work(Work {
  slate: [:water, :rock],
  trial: Trial { settled: [:water, :unshaded], supposition: 1 },
}) == "~#/~./1"

expect read_work(each("?", "~/?", "~/~/", "~/~/x", "~/~/0/0")) is none
