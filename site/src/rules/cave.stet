// A cave is a puzzle that's fit to be played: reasoning alone leads to its one solution.
import ./flaws { Flaw, simplest_flaw }
import ./floors { completes }
import ./judge { is_solution }
import ./passages { count_loops }
import ./puzzle { Puzzle, Shade, Slate }

pub type Cave { pub readonly puzzle: Puzzle, pub readonly solution: Slate }
  claim is_solution(@puzzle, @solution)
  claim every other: Slate {
    if is_solution(@puzzle, other) { other == @solution }
  }
  claim count_loops(@puzzle.grid, @solution) >= 1

// This is none if the puzzle needs a guess, has no solution or has no loop.
pub fn Cave.of(take puzzle: Puzzle) -> Cave? {
  solution = reason_out(puzzle)
  if not is_solution(puzzle, solution) or count_loops(puzzle.grid, solution) < 1 { return none }
  Cave { puzzle, solution }
}

// Shades every cell that can be deduced, from flaws that take no more than `max_effort` to see.
pub fn reason_out(puzzle: Puzzle, max_effort: Int = Int.max_value()) -> Slate {
  claim result.size == puzzle.grid.size
  claim every finished: Slate {
    if is_solution(puzzle, finished) { completes(puzzle, result, finished) }
  }

  var slate = puzzle.fresh_slate(), is_stuck = false
  while not is_stuck {
    // No solution is ever lost, so if the slate fills up, it's the only one.
    invariant every finished: Slate {
      if is_solution(puzzle, finished) { completes(puzzle, slate, finished) }
    }

    is_stuck = true
    for cell in 0..slate.size {
      if slate[cell] != :unshaded { continue }
      slate[cell] = deduce(puzzle, slate, cell, max_effort) else continue
      is_stuck = false
    }
  }

  slate
}

fn deduce(puzzle: Puzzle, slate: [Shade], cell: Int, max_effort: Int) -> Shade? {
  require slate.size == puzzle.grid.size and puzzle.grid.has(cell)
  claim if result is some(shade) {
    every finished: Slate {
      if completes(puzzle, slate, finished) { finished[cell] == shade }
    }
  }

  if refute(puzzle, slate, cell, :water) is some(flaw) and flaw.effort() <= max_effort {
    return :rock
  }

  if refute(puzzle, slate, cell, :rock) is some(flaw) and flaw.effort() <= max_effort {
    return :water
  }

  none
}

// The flaw that would come of giving a cell this shade, if there is one.
pub fn refute(puzzle: Puzzle, slate: [Shade], cell: Int, shade: Shade) -> Flaw? {
  require slate.size == puzzle.grid.size and puzzle.grid.has(cell)
  claim if result is not none {
    every finished: Slate {
      if completes(puzzle, slate, finished) { finished[cell] != shade }
    }
  }

  var supposed: Slate = slate
  supposed[cell] = shade
  simplest_flaw(puzzle, supposed)
}
