// Why the deductions that `reason_out` made, in its own order, can be made in any other.
part of cave

// Any slate that agrees with `goal` either has all of it already, or can go on toward it.
spec fn is_within_reach(puzzle: Puzzle, goal: [Shade]) -> Bool {
  goal.size == puzzle.grid.size
    and (every cell, shade in goal { puzzle.clues[cell] is :blank or shade == :water })
    and (every slate: Slate {
      if fits(puzzle, slate) and agrees(slate, goal) {
        keeps(goal, slate) or can_go_on(puzzle, slate, goal)
      }
    })
}

spec fn agrees(slate: [Shade], goal: [Shade]) -> Bool {
  slate.size == goal.size
    and (every cell, shade in slate {
      shade == :unshaded or goal[cell] == :unshaded or shade == goal[cell]
    })
}

proof fn stays_within_reach(puzzle: Puzzle, goal: [Shade], cell: Int, shade: Shade) {
  require is_within_reach(puzzle, goal) and is_forced(puzzle, goal, cell, shade)

  spec farther = goal.with_item_at(cell, shade)
  claim is_within_reach(puzzle, farther)

  prove every slate: Slate {
    if fits(puzzle, slate) and agrees(slate, farther) {
      keeps(farther, slate) or can_go_on(puzzle, slate, farther)
    }
  } by {
    if keeps(goal, slate) and slate[cell] == :unshaded {
      contradictions_last(
        puzzle,
        goal.with_item_at(cell, other_shade(shade)),
        slate.with_item_at(cell, other_shade(shade)),
      )
    }
  }
}
