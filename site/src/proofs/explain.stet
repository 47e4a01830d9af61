// Explaining a flaw may panic if the flaw isn't true of the slate. These make the calls that the
// page's note does, to prove that those can't. The page doesn't call them.
part of explain

pub fn can_explain_warning(sketch: Sketch) {
  claim never panics
  claim terminates

  flaw = simplest_flaw(sketch.cave.puzzle, sketch.slate) else return
  explain_true_flaw(sketch.cave.puzzle, sketch.slate, flaw)
}

pub fn can_explain_hint(sketch: Sketch) {
  claim never panics
  claim terminates

  hint = find_hint(sketch.cave, sketch.slate) else return
  _ = headline(sketch.cave.puzzle, sketch.slate, hint)
  explain_true_hint(sketch.cave.puzzle, sketch.slate, hint)
}

pub fn can_explain_answer(sketch: Sketch, cell: Int) {
  require sketch.cave.puzzle.grid.has(cell)
  claim never panics
  claim terminates

  hint = hint_about(sketch.cave, sketch.slate, cell) else return
  _ = headline(sketch.cave.puzzle, sketch.slate, hint)
  explain_true_hint(sketch.cave.puzzle, sketch.slate, hint)
}

pub fn can_explain_verdict(take sketch: Sketch) {
  claim never panics
  claim terminates

  verdict = rule_out(edit sketch) else return
  explain_true_verdict(sketch.cave.puzzle, sketch.settled(), verdict)
}

fn explain_true_verdict(puzzle: Puzzle, settled: [Shade], verdict: Verdict) {
  proved require fits(puzzle, settled)
  proved require match verdict {
    :older_mistake(flaw) => is_true_of(puzzle, settled, flaw)
    :ruled_out(cell, _) => puzzle.grid.has(cell)
    :guessed(guesses) => guesses.size > 0 and guesses.all(cell => puzzle.grid.has(cell))
    :no_contradiction => true
  }

  claim never panics

  _ = explain_verdict(puzzle, settled, verdict)
}

fn explain_true_flaw(puzzle: Puzzle, slate: [Shade], flaw: Flaw) {
  proved require fits(puzzle, slate) and is_true_of(puzzle, slate, flaw)
  claim never panics

  _ = explain_flaw(puzzle, slate, flaw)
}

fn explain_true_hint(puzzle: Puzzle, slate: [Shade], hint: Hint) {
  proved require slate.size == puzzle.grid.size
    and hint.basis.size == slate.size
    and puzzle.grid.has(hint.cell)
  proved require fits(puzzle, hint.supposed()) and is_true_of(puzzle, hint.supposed(), hint.flaw)
  claim never panics

  _ = explain_hint(puzzle, slate, hint)
}
