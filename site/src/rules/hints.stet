// Choosing a hint. Every hint comes with the flaw that the other shade would cause.
import ./cave { Cave, is_forced, refute }
import ./flaws { Flaw, is_true_of }
import ./floors { completes }
import ./grid { Grid }
import ./puzzle { Shade, Slate, fits, keeps, other_shade }
import ./sketch { Sketch }

// The argument starts from `basis`, supposes that `cell` isn't `shade`, and arrives at `flaw`.
pub data Hint { cell: Int, shade: Shade, flaw: Flaw, basis: Slate }

// The slate that shows the hint's flaw.
pub fn Hint.supposed(self) -> Slate {
  var slate = @basis
  slate[@cell] = other_shade(@shade)
  slate
}

// The cells of the basis that the player hasn't got right yet.
pub fn Hint.borrowed_cells(self, grid: Grid, slate: [Shade]) -> List<Int> {
  grid.cells_where(cell => @basis[cell] != :unshaded and @basis[cell] != slate[cell])
}

// The player's mistakes, apart from the hint's own cell. The basis is without them.
pub fn Hint.other_mistakes(self, grid: Grid, slate: [Shade]) -> List<Int> {
  grid.cells_where(
    cell => cell != @cell and slate[cell] != :unshaded and slate[cell] != @basis[cell]
  )
}

// The easiest cell to deduce next. If the slate has mistakes, it's one of those instead.
pub fn find_hint(cave: Cave, slate: [Shade]) -> Hint? {
  require slate.size == cave.solution.size
  claim if result is some(hint) { is_good_hint(cave, slate, hint) }
  claim if fits(cave.puzzle, slate) { (result is none) == (slate == cave.solution) }

  // With no mistake, it argues from the player's own slate. Otherwise it's about a mistake.
  claim if result is some(hint) {
    if keeps(slate, cave.solution) { hint.basis == slate } else { slate[hint.cell] != :unshaded }
  }

  // With no mistake, no other cell has a flaw that takes less effort to see.
  claim if result is some(hint) and keeps(slate, cave.solution) {
    every cell in 0..slate.size {
      if effort_at(cave, slate, cell) is some(effort) { hint.flaw.effort() <= effort }
    }
  }

  claim never panics
  claim terminates

  mistakes = find_mistakes(cave, slate)
  basis = List.filled_by(slate.size, cell => if slate[cell] == cave.solution[cell] {
    slate[cell]
  } else {
    Shade.unshaded
  })

  if mistakes.is_empty() { return easiest(deductions(cave, basis)) }

  hint = try reach_any(cave, basis, mistakes)
  trim_basis(cave, hint, slate)
}

// The hint for an unshaded cell that the player has picked. Her mistakes still come first.
pub fn hint_about(cave: Cave, slate: [Shade], cell: Int) -> Hint? {
  require slate.size == cave.solution.size and cave.puzzle.grid.has(cell)
  claim if fits(cave.puzzle, slate) { (result is none) == (slate[cell] != :unshaded) }
  claim if result is some(hint) { is_good_hint(cave, slate, hint) }

  // With no mistake, it's about her cell. Otherwise it's the hint that Hint would give.
  claim if result is some(hint) {
    if keeps(slate, cave.solution) { hint.cell == cell } else { result == find_hint(cave, slate) }
  }

  claim never panics
  claim terminates

  if slate[cell] != :unshaded { return none }
  if not find_mistakes(cave, slate).is_empty() { return find_hint(cave, slate) }
  trim_basis(cave, try reach_any(cave, slate, [cell]), slate)
}

// Taking an answer changes the one cell that it names, to its true shade.
pub proof fn answer_does_no_harm(sketch: Sketch, cell: Int, hint: Hint) {
  require sketch.trial is none and sketch.cave.puzzle.grid.has(cell)
  require hint_about(sketch.cave, sketch.slate, cell) == hint
  claim every other in 0..sketch.slate.size {
    after_taking(sketch, hint).slate[other]
      == if other == hint.cell { sketch.cave.solution[other] } else { sketch.slate[other] }
  }
}

spec fn after_taking(sketch: Sketch, hint: Hint) -> Sketch {
  var next = sketch
  if sketch.cave.puzzle.grid.has(hint.cell) { next.shade(hint.cell, hint.shade) }
  next
}

pub fn find_mistakes(cave: Cave, slate: [Shade]) -> List<Int> {
  require slate.size == cave.solution.size
  claim every cell in result {
    0 <= cell < slate.size and slate[cell] != :unshaded and slate[cell] != cave.solution[cell]
  }

  claim result.is_empty() == keeps(slate, cave.solution)

  cave.puzzle.grid.cells_where(
    cell => slate[cell] != :unshaded and slate[cell] != cave.solution[cell]
  )
}

// What's promised of any hint on the player's `slate`, whoever chose its cell.
pub spec fn is_good_hint(cave: Cave, slate: [Shade], hint: Hint) -> Bool {
  slate.size == cave.solution.size
    and is_sound(cave, hint)
    and slate[hint.cell] != hint.shade
    and is_true_of(cave.puzzle, hint.supposed(), hint.flaw)
    and (if fits(cave.puzzle, slate) { fits(cave.puzzle, hint.supposed()) })
    // Its picture keeps all that she has got right, so none of that is counted as a mistake.
    and keeps_right_cells(cave, slate, hint.basis)
}

// The hint gives its cell's true shade, from a basis that's true too, and it has the very flaw that
// the other shade would cause there.
pub spec fn is_sound(cave: Cave, hint: Hint) -> Bool {
  completes(cave.puzzle, hint.basis, cave.solution)
    and cave.puzzle.grid.has(hint.cell)
    and hint.basis[hint.cell] == :unshaded
    and hint.shade == cave.solution[hint.cell]
    and refute(cave.puzzle, hint.basis, hint.cell, other_shade(hint.shade)) == hint.flaw
}

pub spec fn keeps_right_cells(cave: Cave, slate: [Shade], basis: [Shade]) -> Bool {
  every cell, shade in slate { cave.solution.get(cell) != shade or basis.get(cell) == shade }
}

// The effort of seeing that an unshaded cell can't have the wrong shade, if that can be seen yet.
pub spec fn effort_at(cave: Cave, slate: [Shade], cell: Int) -> Int? {
  if slate.size != cave.solution.size or slate.get(cell) != Shade.unshaded { return none }
  (try refute(cave.puzzle, slate, cell, other_shade(cave.solution[cell]))).effort()
}

fn hint_at(cave: Cave, basis: [Shade], cell: Int) -> Hint? {
  proved require completes(cave.puzzle, basis, cave.solution) and cave.puzzle.grid.has(cell)
  claim if result is some(hint) {
    is_sound(cave, hint) and hint.basis == basis and hint.cell == cell
  }

  claim if fits(cave.puzzle, basis) {
    (result is not none) == is_forced(cave.puzzle, basis, cell, cave.solution[cell])
  }

  claim result?.flaw.effort() == effort_at(cave, basis, cell)

  if basis[cell] != :unshaded { return none }
  shade = cave.solution[cell]
  Hint { cell, shade, flaw: try refute(cave.puzzle, basis, cell, other_shade(shade)), basis }
}

fn deductions(cave: Cave, basis: [Shade]) -> List<Hint> {
  proved require completes(cave.puzzle, basis, cave.solution)
  claim every hint in result { is_sound(cave, hint) and hint.basis == basis }
  claim if fits(cave.puzzle, basis) and result.is_empty() { basis == cave.solution }
  claim every cell in 0..basis.size {
    if effort_at(cave, basis, cell) is some(effort) {
      any hint in result { hint.flaw.effort() == effort }
    }
  }

  var hints = List<Hint>()
  for cell in 0..basis.size {
    invariant if fits(cave.puzzle, basis) and hints.is_empty() {
      every done in 0..cell { not is_forced(cave.puzzle, basis, done, cave.solution[done]) }
    }

    if hint_at(cave, basis, cell) is some(hint) { hints.push(hint) }
  }

  hints
}

fn easiest(hints: [Hint]) -> Hint? {
  claim if result is some(hint) { hints.has(hint) } else { hints.is_empty() }
  claim if result is some(hint) {
    every other in hints { hint.flaw.effort() <= other.flaw.effort() }
  }

  hints.min_by(hint => hint.flaw.effort())
}

// None of the wanted cells may be deducible yet, so this reasons ahead until one of them is.
fn reach_any(cave: Cave, start: [Shade], wanted: [Int]) -> Hint? {
  proved require completes(cave.puzzle, start, cave.solution)
  proved require wanted.size > 0 and start.get(wanted[0]) == Shade.unshaded
  claim if result is some(hint) {
    is_sound(cave, hint) and wanted.has(hint.cell) and keeps(start, hint.basis)
  }

  claim if fits(cave.puzzle, start) { result is not none }

  var basis: Slate = start
  loop {
    invariant keeps(start, basis) and keeps(basis, cave.solution) and basis[wanted[0]] == :unshaded
    decreases basis.count(shade => shade == :unshaded)

    hints = deductions(cave, basis)
    if hints.is_empty() { return none }
    if easiest(hints.filter(hint => wanted.has(hint.cell))) is some(hint) { return hint }
    spec left = basis.count(shade => shade == :unshaded)
    for done, hint in hints {
      invariant if done == 0 {
        basis == hints[0].basis
      } else {
        basis.count(shade => shade == :unshaded) < left
      }

      basis[hint.cell] = hint.shade
    }
  }
}

// Takes out the cells that were reasoned ahead but aren't needed, so as to give away less.
fn trim_basis(cave: Cave, take first: Hint, slate: [Shade]) -> Hint {
  proved require is_sound(cave, first) and slate.size == cave.solution.size
  claim is_sound(cave, result) and result.cell == first.cell
  claim if keeps_right_cells(cave, slate, first.basis) {
    keeps_right_cells(cave, slate, result.basis)
  }

  claim if fits(cave.puzzle, slate) and fits(cave.puzzle, first.basis) {
    fits(cave.puzzle, result.basis)
  }

  var hint = first
  for cell, shade in slate {
    if hint.basis[cell] == :unshaded or hint.basis[cell] == shade { continue }
    var basis = copy hint.basis
    basis[cell] = :unshaded
    hint = hint_at(cave, basis, hint.cell) else continue
  }

  hint
}
