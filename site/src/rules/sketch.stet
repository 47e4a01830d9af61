// The player's work on a cave, and the strokes of the pencil that change it.
import ./cave { Cave }
import ./judge { is_solution }
import ./puzzle { Shade, Slate, fits, keeps }

pub type Sketch { pub readonly cave: Cave, pub readonly slate: Slate }
  claim fits(@cave.puzzle, @slate)

// A saved slate that doesn't fit the cave is ignored.
pub fn Sketch.new(take cave: Cave, saved: [Shade] = []) -> Sketch {
  claim result.cave == cave
  claim if fits(cave.puzzle, saved) { result.slate == saved }

  slate: Slate = if fits(cave.puzzle, saved) { saved } else { cave.puzzle.fresh_slate() }
  Sketch { cave, slate }
}

pub fn Sketch.shade(edit self, cell: Int, shade: Shade) {
  require @cave.puzzle.grid.has(cell)
  claim @cave == old @cave
  claim every other in 0..@slate.size {
    @slate[other]
      == if other == cell and not @cave.puzzle.has_clue(cell) { shade } else { (old @slate)[other] }
  }

  if not @cave.puzzle.has_clue(cell) { @slate[cell] = shade }
}

pub fn Sketch.is_solved(self) -> Bool {
  claim result == (@slate == @cave.solution)

  is_solution(@cave.puzzle, @slate)
}

pub fn Sketch.is_fresh(self) -> Bool { @slate == @cave.puzzle.fresh_slate() }

pub fn Sketch.unshaded_count(self) -> Int { @slate.count(shade => shade == :unshaded) }

pub fn Sketch.with_rest_as_rock(self) -> Sketch {
  claim keeps(@slate, result.slate) and not result.slate.has(:unshaded)

  Sketch(@cave, saved: @slate.map(shade => if shade == :unshaded { Shade.rock } else { shade }))
}

// A stroke changes only cells that are like its first, so a sweep of water leaves rock alone.
pub data Stroke { from: Shade, to: Shade }

// A stroke that starts on its own shade rubs that shade out. One that starts on an exit or a marker
// draws onward from there.
pub fn Sketch.start_stroke(self, cell: Int, pencil: Shade) -> Stroke {
  if @cave.puzzle.has_clue(cell) { return Stroke { from: :unshaded, to: pencil } }
  Stroke { from: @slate[cell], to: if @slate[cell] == pencil { :unshaded } else { pencil } }
}

pub fn Sketch.apply(edit self, stroke: Stroke, cell: Int) {
  if @slate[cell] == stroke.from { @shade(cell, stroke.to) }
}
