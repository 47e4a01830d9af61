// The whole picture of a slate that's being played, from its lowest layer to its highest.
import browser
import ../rules/argument { Verdict }
import ../rules/flaws { Flaw }
import ../rules/hints { Hint }
import ../rules/sketch { Sketch }
import ./aids { draw_distances, draw_way_out, frame_cell, frame_cursor }
import ./flaw { Blame, cells_of, dim_all_but, draw_flaw, find_blame }
import ./layout { Point, center }
import ./pen { Pen, amber, disc, ink, stroke, write }
import ./slate { draw_clues, draw_ground }
import ./trial { draw_trial, mark_guess }

pub data Scene {
  sketch: Sketch,
  cursor: Int?,
  shows_distances: Bool,
  flaw: Flaw?,
  hint: Hint?,
  verdict: Verdict?,
}

pub fn draw_scene(pen: Pen, scene: Scene) {
  if scene.hint is some(hint) { draw_hint(pen, scene.sketch, hint) } else { draw_work(pen, scene) }
  frame_cursor(pen, scene.sketch.cave.puzzle.grid, scene.cursor)
}

fn draw_work(pen: Pen, scene: Scene) {
  (puzzle, slate) = (scene.sketch.cave.puzzle, scene.sketch.slate)
  settled = scene.sketch.settled()
  draw_ground(pen, puzzle, settled)
  draw_trial(pen, scene.sketch)

  // A flaw's routes have numbers of their own, which distances would be confused with.
  var blamed = List<Blame>()
  if scene.verdict is some(:older_mistake(flaw)) {
    // This one was found without the trial's cells.
    draw_flaw(pen, puzzle, settled, flaw)
    blamed = find_blame(puzzle, settled, flaw)
  } else if scene.flaw is some(flaw) {
    draw_flaw(pen, puzzle, slate, flaw)
    blamed = find_blame(puzzle, slate, flaw)
  } else if scene.shows_distances {
    if scene.cursor is some(cell) { draw_way_out(pen, puzzle, slate, cell) }
    draw_distances(pen, puzzle, slate)
  }

  draw_clues(pen, puzzle, slate, blamed)
  if scene.verdict is some(:guessed(guesses)) {
    for cell in guesses { mark_guess(pen, puzzle.grid, cell) }
  }
}

// A hint shows the slate as it would be with the wrong shade in its cell, and what would go wrong.
fn draw_hint(pen: Pen, sketch: Sketch, hint: Hint) {
  (puzzle, supposed) = (sketch.cave.puzzle, hint.supposed())
  grid = puzzle.grid
  borrowed = hint.borrowed_cells(grid, sketch.slate)
  draw_ground(pen, puzzle, supposed)
  dim_all_but(pen, grid, cells_of(puzzle, supposed, hint.flaw) + borrowed + [hint.cell])
  pen.set_line_dash([10.0, 12.0])
  for cell in borrowed { frame_cell(pen, grid, cell, amber) }
  pen.set_line_dash(List<F64>())
  frame_cell(pen, grid, hint.cell, amber)
  draw_flaw(pen, puzzle, supposed, hint.flaw)
  draw_clues(pen, puzzle, supposed, find_blame(puzzle, supposed, hint.flaw))

  corner = center(grid, hint.cell).plus(Point { x: 37.0, y: -37.0 })
  disc(pen, corner, 15.0, amber)
  stroke(pen, ink, 2.5)
  write(pen, "?", corner, 22.0, ink)
}
