// Why a cell that follows in one order follows in any other.
part of argument

proof fn also_follows(puzzle: Puzzle, start: [Shade], known: [Shade], slate: [Shade], cell: Int) {
  require has_only_what_follows(puzzle, start, known, slate)
  require 0 <= cell < slate.size and is_forced(puzzle, known, cell, slate[cell])

  spec farther = known.with_item_at(cell, slate[cell])
  claim has_only_what_follows(puzzle, start, farther, slate)

  prove every other: Slate {
    if keeps(start, other) and lacks_nothing_that_follows(puzzle, other, slate) {
      keeps(farther, other)
    }
  } by {
    if keeps(known, other) and other[cell] == :unshaded {
      contradictions_last(
        puzzle,
        known.with_item_at(cell, other_shade(slate[cell])),
        other.with_item_at(cell, other_shade(slate[cell])),
      )
    }
  }
}
