// Checking whether a trial rules out its supposition.
import ./cave { is_forced, refute }
import ./flaws { Flaw, contradictions_last, has_contradiction, is_true_of, simplest_flaw }
import ./floors { completes }
import ./puzzle { Puzzle, Shade, Slate, fits, keeps, other_shade }
import ./sketch { Sketch }

part proofs/argument

pub type Verdict =
  // The settled cells alone have this flaw.
  | older_mistake(Flaw)
  // The cell can't have this shade, which was the supposition.
  | ruled_out(cell: Int, shade: Shade)
  // There's a contradiction only with these trial cells, which don't follow. They're in reading
  // order.
  | guessed(guesses: List<Int>)
  | no_contradiction

// It's none if there's no supposition.
pub fn rule_out(edit sketch: Sketch) -> Verdict? {
  claim result == check_argument(old sketch) and sketch.cave == old sketch.cave
  claim if result is some(:ruled_out(cell, shade)) {
    sketch.trial is none
      and sketch.slate == (old sketch).settled().with_item_at(cell, other_shade(shade))
  } else {
    sketch == old sketch
  }

  // Settled cells that were right still are, whatever was shaded in the trial.
  claim if keeps((old sketch).settled(), sketch.cave.solution) {
    keeps(sketch.settled(), sketch.cave.solution)
  }

  verdict = try check_argument(sketch)
  if verdict is :ruled_out(cell, shade) {
    sketch.drop_trial()
    sketch.shade(cell, other_shade(shade))
  }

  verdict
}

fn check_argument(sketch: Sketch) -> Verdict? {
  claim (result is none) == (sketch.supposition() is none)
  claim if result is some(verdict) { is_called_for(sketch, verdict) }
  claim if result is some(:ruled_out(cell, shade))
      and keeps(sketch.settled(), sketch.cave.solution) {
    sketch.cave.solution[cell] != shade
  }

  claim never panics
  claim terminates

  supposed = try sketch.supposition()
  (puzzle, slate) = (sketch.cave.puzzle, sketch.slate)
  var start = sketch.settled()
  if simplest_flaw(puzzle, start) is some(flaw) { return :older_mistake(flaw) }

  start[supposed] = slate[supposed]
  argued = with_what_follows(puzzle, start, slate)
  if simplest_flaw(puzzle, argued) is not none { return :ruled_out(supposed, slate[supposed]) }
  if simplest_flaw(puzzle, slate) is none { return :no_contradiction }
  :guessed(puzzle.grid.cells_where(cell => argued[cell] != slate[cell]))
}

// Whether the verdict is the first of the four that applies.
spec fn is_called_for(sketch: Sketch, verdict: Verdict) -> Bool {
  supposed = sketch.supposition() else return false
  (puzzle, settled, slate) = (sketch.cave.puzzle, sketch.settled(), sketch.slate)
  if has_contradiction(puzzle, settled) {
    return verdict is :older_mistake(flaw) and is_true_of(puzzle, settled, flaw)
  }

  argued = with_what_follows(puzzle, settled.with_item_at(supposed, slate[supposed]), slate)
  if has_contradiction(puzzle, argued) { return verdict == :ruled_out(supposed, slate[supposed]) }
  if not has_contradiction(puzzle, slate) { return verdict == :no_contradiction }
  verdict is :guessed(guesses)
    and guesses.size > 0
    and (every cell in guesses { puzzle.grid.has(cell) })
    and (every cell, shade in slate { guesses.has(cell) == (shade != argued[cell]) })
}

// `start`, with the cells of `slate` that follow from it, directly or by way of others.
fn with_what_follows(puzzle: Puzzle, start: [Shade], slate: [Shade]) -> Slate {
  require fits(puzzle, start) and start.size == slate.size
  claim keeps(start, result)

  // It has every cell that follows and no other, so the order of finding them doesn't matter.
  claim if keeps(start, slate) { lacks_nothing_that_follows(puzzle, result, slate) }
  claim has_only_what_follows(puzzle, start, result, slate)

  claim every finished: Slate {
    if completes(puzzle, start, finished) { keeps(result, finished) }
  }

  var known: Slate = start, is_stuck = false
  while not is_stuck {
    // Any other order would have found these cells too, since contradictions last.
    invariant has_only_what_follows(puzzle, start, known, slate)
    decreases known.count(shade => shade == :unshaded) + if is_stuck { 0 } else { 1 }

    spec left = known.count(shade => shade == :unshaded)
    is_stuck = true
    for cell, shade in slate {
      invariant known.count(it => it == :unshaded) + (if is_stuck { 0 } else { 1 }) <= left

      if shade == :unshaded or known[cell] != :unshaded { continue }
      if refute(puzzle, known, cell, other_shade(shade)) is none { continue }
      proof also_follows(puzzle, start, known, slate, cell)
      known[cell] = shade
      is_stuck = false
    }
  }

  known
}

// `known` is a part of `slate`, and no other cell of that follows from it.
spec fn lacks_nothing_that_follows(puzzle: Puzzle, known: [Shade], slate: [Shade]) -> Bool {
  keeps(known, slate) and every cell, shade in slate { not is_forced(puzzle, known, cell, shade) }
}

// No argument from `start` could come to a stop without all that's on `known`.
spec fn has_only_what_follows(
  puzzle: Puzzle,
  start: [Shade],
  known: [Shade],
  slate: [Shade],
) -> Bool {
  every other: Slate {
    if keeps(start, other) and lacks_nothing_that_follows(puzzle, other, slate) {
      keeps(known, other)
    }
  }
}
