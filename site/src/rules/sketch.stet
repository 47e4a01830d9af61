// The player's work on a cave, and the strokes of the pencil that change it.
import ./cave { Cave }
import ./judge { is_solution }
import ./puzzle { Puzzle, Shade, Slate, fits, keeps }

// The slate that a trial began from, and the first cell that's been shaded since.
pub data Trial { settled: Slate, supposition: Int? = none }

// A trial only adds cells, and has a supposition as soon as it has any.
pub fn is_trial_of(puzzle: Puzzle, slate: [Shade], trial: Trial) -> Bool {
  settled = trial.settled
  if not fits(puzzle, settled) or settled.size != slate.size { return false }
  supposed = trial.supposition else return settled == slate
  puzzle.grid.has(supposed)
    and settled[supposed] == :unshaded
    and slate[supposed] != :unshaded
    and every cell, shade in settled { shade == :unshaded or shade == slate[cell] }
}

// The slate has all that's shaded, whether it's settled or on trial.
pub type Sketch {
  pub readonly cave: Cave,
  pub readonly slate: Slate,
  pub readonly trial: Trial? = none,
}
  claim fits(@cave.puzzle, @slate)
  claim if @trial is some(trial) { is_trial_of(@cave.puzzle, @slate, trial) }

// A saved slate that doesn't fit the cave is ignored.
pub fn Sketch.new(take cave: Cave, saved: [Shade] = []) -> Sketch {
  claim result.cave == cave and result.trial is none
  claim if fits(cave.puzzle, saved) { result.slate == saved }

  slate: Slate = if fits(cave.puzzle, saved) { saved } else { cave.puzzle.fresh_slate() }
  Sketch { cave, slate }
}

// All that's saved of a sketch. A slate with nothing shaded is left empty, so that it's known not
// to be a start without charting its cave.
pub data Work { slate: Slate = [], trial: Trial? = none }

pub fn Work.settled(self) -> Slate { @trial?.settled else @slate }

pub fn Sketch.work(self) -> Work {
  Work { slate: if @slate == @cave.puzzle.fresh_slate() { [] } else { @slate }, trial: @trial }
}

// A saved trial that doesn't fit its slate is ignored.
pub fn Sketch.resume(take cave: Cave, work: Work) -> Sketch {
  claim result.cave == cave
  claim if fits(cave.puzzle, work.slate) { result.slate == work.slate }

  var sketch = Sketch(cave, saved: work.slate)
  if work.trial is some(trial) and is_trial_of(sketch.cave.puzzle, sketch.slate, trial) {
    sketch.trial = trial
  }

  sketch
}

pub proof fn work_resumes(sketch: Sketch) {
  claim Sketch.resume(sketch.cave, sketch.work()) == sketch
}

pub fn Sketch.settled(self) -> Slate {
  claim if @trial is some(trial) { result == trial.settled } else { result == @slate }
  claim fits(@cave.puzzle, result) and keeps(result, @slate)

  @trial?.settled else @slate
}

pub fn Sketch.supposition(self) -> Int? { try (try @trial).supposition }

pub fn Sketch.is_on_trial(self, cell: Int) -> Bool {
  @trial is some(trial) and trial.settled[cell] != @slate[cell]
}

// No stroke changes an exit or a marker, nor during a trial a settled cell or the supposition.
fn Sketch.is_fixed(self, cell: Int) -> Bool {
  @cave.puzzle.has_clue(cell)
    or (@trial is some(trial) and (trial.settled[cell] != :unshaded or trial.supposition == cell))
}

pub fn Sketch.shade(edit self, cell: Int, shade: Shade) {
  require @cave.puzzle.grid.has(cell)
  claim @cave == old @cave and @trial?.settled == (old @trial)?.settled

  spec is_free = not (old @cave).puzzle.has_clue(cell)
    and if old @trial is some(trial) {
      trial.settled[cell] == :unshaded and trial.supposition != cell
    }

  claim every other in 0..@slate.size {
    @slate[other] == if other == cell and is_free { shade } else { (old @slate)[other] }
  }

  // The first cell that's shaded in a trial is its supposition from then on.
  claim if old @supposition() is some(supposed) {
    @supposition() == supposed
  } else {
    @supposition()
      == if @trial is not none and is_free and shade != :unshaded { some(cell) } else { none }
  }

  if @is_fixed(cell) { return }
  @slate[cell] = shade
  if edit @trial is some(trial) and trial.supposition is none and shade != :unshaded {
    trial.supposition = cell
  }
}

// Whether it's the finished map, even if some of it is on trial.
pub fn Sketch.is_complete(self) -> Bool {
  claim result == (@slate == @cave.solution)

  is_solution(@cave.puzzle, @slate)
}

pub fn Sketch.is_solved(self) -> Bool {
  claim result == (@trial is none and @slate == @cave.solution)

  @trial is none and @is_complete()
}

pub fn Sketch.is_fresh(self) -> Bool { @trial is none and @slate == @cave.puzzle.fresh_slate() }

pub fn Sketch.unshaded_count(self) -> Int { @slate.count(shade => shade == :unshaded) }

pub fn Sketch.with_rest_as_rock(self) -> Sketch {
  claim keeps(@slate, result.slate) and not result.slate.has(:unshaded)
  claim result.trial?.settled == @trial?.settled
  claim if @supposition() is some(supposed) { result.supposition() == supposed }

  var filled = self
  for cell, shade in @slate {
    if shade == :unshaded { filled.shade(cell, :rock) }
  }

  filled
}

pub fn Sketch.can_suppose(self) -> Bool { @trial is none and @slate.has(:unshaded) }

pub fn Sketch.suppose(edit self) {
  claim @cave == old @cave and @slate == old @slate
  claim if old @trial is none and @slate.has(:unshaded) {
    @trial?.settled == @slate and @supposition() is none
  } else {
    @trial == old @trial
  }

  if @can_suppose() { @trial = Trial { settled: @slate } }
}

pub fn Sketch.keep_trial(edit self) {
  claim @cave == old @cave and @trial is none and @slate == old @slate

  @trial = none
}

pub fn Sketch.drop_trial(edit self) {
  claim @cave == old @cave and @trial is none
  claim @slate == ((old @trial)?.settled else old @slate)

  if @trial.take() is some(trial) { @slate = trial.settled }
}

// A stroke changes only cells that are like its first, so a sweep of water leaves rock alone.
pub data Stroke { from: Shade, to: Shade }

// A stroke that starts on its own shade rubs that shade out. One that starts on a cell that it
// can't change draws onward from there.
pub fn Sketch.start_stroke(self, cell: Int, pencil: Shade) -> Stroke {
  if @is_fixed(cell) { return Stroke { from: :unshaded, to: pencil } }
  Stroke { from: @slate[cell], to: if @slate[cell] == pencil { :unshaded } else { pencil } }
}

pub fn Sketch.apply(edit self, stroke: Stroke, cell: Int) {
  claim @trial?.settled == (old @trial)?.settled

  if @slate[cell] == stroke.from { @shade(cell, stroke.to) }
}
