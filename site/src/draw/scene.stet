// The whole picture of a slate that's being played, from its lowest layer to its highest.
import browser
import ../rules/argument { Verdict }
import ../rules/flaws { Flaw }
import ../rules/hints { Hint }
import ../rules/sketch { Sketch }
import ./aids { draw_badge, draw_distances, draw_way_out, frame_cell, frame_cursor }
import ./flaw { Diagram, dim_all_but, draw_diagram }
import ./pen { Pen, amber }
import ./slate { draw_clues, draw_ground }
import ./trial { draw_trial }

pub data Scene {
  sketch: Sketch,
  cursor: Int?,
  shows_distances: Bool,
  flaw: Flaw?,
  hint: Hint?,
  verdict: Verdict?,
}

pub fn draw_scene(pen: Pen, scene: Scene) {
  if scene.hint is some(hint) { draw_hint(pen, scene.sketch, hint) } else { draw_work(pen, scene) }
  frame_cursor(pen, scene.sketch.cave.puzzle.grid, scene.cursor)
}

fn draw_work(pen: Pen, scene: Scene) {
  (puzzle, slate) = (scene.sketch.cave.puzzle, scene.sketch.slate)
  settled = scene.sketch.settled()
  draw_ground(pen, puzzle, settled)
  draw_trial(pen, scene.sketch)

  diagram: Diagram? = if scene.verdict is some(:older_mistake(flaw)) {
    // This one was found without the trial's cells.
    Diagram.of(puzzle, settled, flaw)
  } else {
    scene.flaw.map(flaw => Diagram.of(puzzle, slate, flaw))
  }

  // A flaw's routes have numbers of their own, which distances would be confused with.
  if diagram is some(shown) {
    draw_diagram(pen, puzzle, shown)
  } else if scene.shows_distances {
    if scene.cursor is some(cell) { draw_way_out(pen, puzzle, slate, cell) }
    draw_distances(pen, puzzle, slate)
  }

  draw_clues(pen, puzzle, slate, diagram?.blamed else [])
  if scene.verdict is some(:guessed(guesses)) {
    for cell in guesses { draw_badge(pen, puzzle.grid, cell, :guess) }
  }
}

// A hint shows the slate as it would be with the wrong shade in its cell, and what would go wrong.
fn draw_hint(pen: Pen, sketch: Sketch, hint: Hint) {
  (puzzle, supposed) = (sketch.cave.puzzle, hint.supposed())
  grid = puzzle.grid
  borrowed = hint.borrowed_cells(grid, sketch.slate)
  diagram = Diagram.of(puzzle, supposed, hint.flaw)
  draw_ground(pen, puzzle, supposed)
  dim_all_but(pen, grid, diagram.cells + borrowed + [hint.cell])
  pen.set_line_dash([10.0, 12.0])
  for cell in borrowed { frame_cell(pen, grid, cell, amber) }
  pen.set_line_dash(List<F64>())
  frame_cell(pen, grid, hint.cell, amber)
  draw_diagram(pen, puzzle, diagram)
  draw_clues(pen, puzzle, supposed, diagram.blamed)
  draw_badge(pen, grid, hint.cell, :hint)
}
