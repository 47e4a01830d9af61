// A cave is a puzzle that's fit to be played: reasoning alone leads to its one solution.
import ./flaws { Flaw, contradictions_last, has_contradiction, is_true_of, simplest_flaw }
import ./floors { completes }
import ./judge { is_solution }
import ./passages { count_loops, is_joined_up, is_one_system }
import ./puzzle { Puzzle, Shade, Slate, fits, keeps, other_shade }

part proofs/cave

pub type Cave { pub readonly puzzle: Puzzle, pub readonly solution: Slate }
  claim is_solution(@puzzle, @solution)
  claim every other: Slate {
    if is_solution(@puzzle, other) { other == @solution }
  }
  claim count_loops(@puzzle.grid, @solution) >= 1
  claim is_joined_up(@puzzle.grid, @solution)
  // No guess is ever needed, in whatever order the player has found her cells.
  claim every slate: Slate {
    if fits(@puzzle, slate) and keeps(slate, @solution) and slate != @solution {
      can_go_on(@puzzle, slate, @solution)
    }
  }

// Some cell that's unshaded on `slate` has to be as it is on `goal`, since the other shade would
// cause a contradiction.
pub spec fn can_go_on(puzzle: Puzzle, slate: [Shade], goal: [Shade]) -> Bool {
  slate.size == goal.size and any cell, shade in goal { is_forced(puzzle, slate, cell, shade) }
}

pub spec fn is_forced(puzzle: Puzzle, slate: [Shade], cell: Int, shade: Shade) -> Bool {
  0 <= cell < slate.size
    and slate[cell] == :unshaded
    and shade != :unshaded
    and has_contradiction(puzzle, slate.with_item_at(cell, other_shade(shade)))
}

// This is none if the puzzle needs a guess, has no solution or has no loop, or if its water is in
// parts that the lamp couldn't swim between.
pub fn Cave.of(take puzzle: Puzzle) -> Cave? {
  solution = reason_out(puzzle)
  if not is_solution(puzzle, solution) or count_loops(puzzle.grid, solution) < 1 { return none }
  if not is_one_system(puzzle.grid, solution) { return none }
  Cave { puzzle, solution }
}

// Shades every cell that can be deduced, from flaws that take no more than `max_effort` to see.
pub fn reason_out(puzzle: Puzzle, max_effort: Int = Int.max_value()) -> Slate {
  claim result.size == puzzle.grid.size
  claim every finished: Slate {
    if is_solution(puzzle, finished) { completes(puzzle, result, finished) }
  }

  claim is_within_reach(puzzle, result)

  var slate = puzzle.fresh_slate(), is_stuck = false
  while not is_stuck {
    // No solution is ever lost, so if the slate fills up, it's the only one.
    invariant every finished: Slate {
      if is_solution(puzzle, finished) { completes(puzzle, slate, finished) }
    }

    // A player could make the same deductions, whatever other true cells she has shaded.
    invariant is_within_reach(puzzle, slate)

    is_stuck = true
    for cell in 0..slate.size {
      if slate[cell] != :unshaded { continue }
      shade = deduce(puzzle, slate, cell, max_effort) else continue
      proof stays_within_reach(puzzle, slate, cell, shade)
      slate[cell] = shade
      is_stuck = false
    }
  }

  slate
}

fn deduce(puzzle: Puzzle, slate: [Shade], cell: Int, max_effort: Int) -> Shade? {
  require slate.size == puzzle.grid.size and puzzle.grid.has(cell)
  claim if result is some(shade) {
    every finished: Slate {
      if completes(puzzle, slate, finished) { finished[cell] == shade }
    }
  }

  claim if result is some(shade) and fits(puzzle, slate) and slate[cell] == :unshaded {
    is_forced(puzzle, slate, cell, shade)
  }

  if refute(puzzle, slate, cell, :water) is some(flaw) and flaw.effort() <= max_effort {
    return :rock
  }

  if refute(puzzle, slate, cell, :rock) is some(flaw) and flaw.effort() <= max_effort {
    return :water
  }

  none
}

// The flaw that would come of giving a cell this shade, if there is one.
pub fn refute(puzzle: Puzzle, slate: [Shade], cell: Int, shade: Shade) -> Flaw? {
  require slate.size == puzzle.grid.size and puzzle.grid.has(cell)
  claim if result is not none {
    every finished: Slate {
      if completes(puzzle, slate, finished) { finished[cell] != shade }
    }
  }

  claim if result is some(flaw) { is_true_of(puzzle, slate.with_item_at(cell, shade), flaw) }
  claim if fits(puzzle, slate) and slate[cell] == :unshaded {
    (result is not none) == has_contradiction(puzzle, slate.with_item_at(cell, shade))
  }

  claim never panics
  claim terminates

  var supposed: Slate = slate
  supposed[cell] = shade
  simplest_flaw(puzzle, supposed)
}
