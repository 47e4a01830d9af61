// Drawing the diver's slate, as it's being shaded.
import browser
import ../rules/grid { Grid, column_name }
import ../rules/judge { is_true }
import ../rules/puzzle { Puzzle, Shade }
import ../rules/survey { measure }
import ./clues { draw_marker, draw_opening, draw_sun }
import ./flaw { Blame }
import ./layout { Point, cell_size, center, margin, span }
import ./pen { Pen, cover, line, stroke, trace_shade, write }

pub const slate_color = "#efeadb"
pub const water_color = "#1f86b4"
const rock_color = "#48443f"
const pencil_color = "#5f5a50"

const rounding = 0.26
const wobble = 2.2

pub fn draw_ground(pen: Pen, puzzle: Puzzle, slate: [Shade]) {
  grid = puzzle.grid
  cover(pen, grid, slate_color)
  trace_shade(pen, grid, slate, :rock, rounding, wobble)
  fill_rock(pen, grid)
  trace_shade(pen, grid, slate, :water, rounding, wobble)
  pen.fill_style = water_color
  pen.fill()
  stroke(pen, "#135a7c", 2.5)
  draw_rulings(pen, grid)
  for cell in puzzle.exit_cells() { draw_opening(pen, grid, cell) }
  draw_lettering(pen, grid)
}

// Fills the pen's path. Rock is hatched, so that it can be told from water without seeing color.
pub fn fill_rock(pen: Pen, grid: Grid) {
  pen.fill_style = rock_color
  pen.fill()
  pen.save()
  pen.clip()
  pen.begin_path()
  for i in 0..(grid.width + grid.height) * 6 {
    along = F64(i) * cell_size / 6.0
    pen.move_to(along, 0)
    pen.line_to(0, along)
  }

  stroke(pen, "rgb(255 255 255 / 0.1)", 2.5)
  pen.restore()
}

fn draw_rulings(pen: Pen, grid: Grid) {
  (width, height) = (F64(grid.width) * cell_size, F64(grid.height) * cell_size)
  pen.begin_path()
  for column in 0..=grid.width {
    pen.move_to(F64(column) * cell_size, 0)
    pen.line_to(F64(column) * cell_size, height)
  }

  for row in 0..=grid.height {
    pen.move_to(0, F64(row) * cell_size)
    pen.line_to(width, F64(row) * cell_size)
  }

  stroke(pen, "rgb(30 40 45 / 0.24)", span(grid) / 450.0)
}

fn draw_lettering(pen: Pen, grid: Grid) {
  (inset, size) = (-margin(grid) / 2.0, margin(grid) * 0.44)
  for column in 0..grid.width {
    at = Point { x: center(grid, column).x, y: inset }
    write(pen, column_name(column), at, size, pencil_color, weight: 600)
  }

  for row in 0..grid.height {
    at = Point { x: inset, y: center(grid, row * grid.width).y }
    write(pen, "{row + 1}", at, size, pencil_color, weight: 600)
  }
}

// `blamed` is what's blamed for a flaw that's being shown.
pub fn draw_clues(pen: Pen, puzzle: Puzzle, slate: [Shade], blamed: [Blame]) {
  distances = measure(puzzle, slate)
  for cell, clue in puzzle.clues {
    at = center(puzzle.grid, cell)
    match clue {
      :blank => continue
      :exit => draw_sun(pen, at)
      :marker(marker) if blamed.first_where(it => it.cell == cell) is some(blame) =>
        draw_marker(pen, at, marker, :broken, only: blame.way)
      :marker(marker) if is_true(marker, puzzle.grid, distances, cell) =>
        draw_marker(pen, at, marker, :met)
      :marker(marker) => draw_marker(pen, at, marker, :open)
    }
  }
}
