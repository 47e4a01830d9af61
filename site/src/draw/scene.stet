// The whole picture of a slate that's being played, from its lowest layer to its highest.
import ../rules/sketch { Sketch }
import ./aids { draw_distances, draw_way_out, frame_cell }
import ./pen { Pen }
import ./slate { draw_clues, draw_ground }

pub data Scene { sketch: Sketch, cursor: Int?, shows_distances: Bool }

pub fn draw_scene(pen: Pen, scene: Scene) {
  (puzzle, slate) = (scene.sketch.cave.puzzle, scene.sketch.slate)
  draw_ground(pen, puzzle, slate)
  if scene.shows_distances {
    if scene.cursor is some(cell) { draw_way_out(pen, puzzle, slate, cell) }
    draw_distances(pen, puzzle, slate)
  }

  draw_clues(pen, puzzle, slate)
  if scene.cursor is some(cell) { frame_cell(pen, puzzle.grid, cell, "#ffffff") }
}
