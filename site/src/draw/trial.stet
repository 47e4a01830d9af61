// Drawing a trial. Its cells are loose tiles with dashed edges, where settled cells run together.
import browser
import ../rules/grid { Grid }
import ../rules/sketch { Sketch }
import ./layout { center }
import ./pen { Pen, ink, stroke }
import ./slate { fill_rock, slate_color, water_color }

const lilac = "#d98cff"

pub fn draw_trial(pen: Pen, sketch: Sketch) {
  grid = sketch.cave.puzzle.grid
  cells = grid.cells_where(cell => sketch.is_on_trial(cell))
  if cells.is_empty() { return }

  trace_tiles(pen, grid, cells.filter(cell => sketch.slate[cell] == :rock))
  fill_rock(pen, grid)
  trace_tiles(pen, grid, cells.filter(cell => sketch.slate[cell] == :water))
  pen.fill_style = water_color
  pen.fill()

  // The dashes are bitten out of the edge, so that they show on the smallest cells.
  trace_tiles(pen, grid, cells)
  pen.save()
  pen.line_cap = :butt
  pen.set_line_dash([13.0, 15.15])
  stroke(pen, slate_color, 11.0)
  pen.restore()

  if sketch.supposition() is some(cell) {
    trace_tiles(pen, grid, [cell], width: 84.0)
    stroke(pen, ink, 14.0)
    stroke(pen, lilac, 10.0)
  }
}

fn trace_tiles(pen: Pen, grid: Grid, cells: [Int], width: F64 = 80.0) {
  pen.begin_path()
  for cell in cells {
    at = center(grid, cell)
    pen.round_rect(at.x - width / 2.0, at.y - width / 2.0, width, width, 6.0)
  }
}
