// What's drawn on the slate to help the player count, and to point out a cell.
import browser
import ../rules/grid { Grid }
import ../rules/puzzle { Puzzle, Shade }
import ../rules/survey { measure, shortest_swim }
import ./layout { Point, cell_size, center }
import ./pen { Pen, amber, disc, ink, line, stroke, write }

// Writes in each cell of plain water how far it is from an exit so far.
pub fn draw_distances(pen: Pen, puzzle: Puzzle, slate: [Shade]) {
  for cell, distance in measure(puzzle, slate) {
    if puzzle.has_clue(cell) { continue }
    write(pen, "{distance else continue}", center(puzzle.grid, cell), 27.0, "#d9f2fc", weight: 500)
  }
}

pub fn draw_way_out(pen: Pen, puzzle: Puzzle, slate: [Shade], start: Int) {
  swim = shortest_swim(puzzle, slate, start) else return
  line(pen, swim.map(cell => center(puzzle.grid, cell)), "rgb(4 44 70 / 0.36)", 44.0)
}

pub fn frame_cursor(pen: Pen, grid: Grid, cursor: Int?) {
  if cursor is some(cell) { frame_cell(pen, grid, cell, "#ffffff") }
}

pub fn frame_cell(pen: Pen, grid: Grid, cell: Int, color: Str) {
  (at, half) = (center(grid, cell), cell_size / 2.0 - 4.0)
  pen.begin_path()
  pen.round_rect(at.x - half, at.y - half, 2.0 * half, 2.0 * half, 18.0)
  stroke(pen, "rgb(10 25 35 / 0.75)", 7.5)
  stroke(pen, color, 4.0)
}

// A "?" marks the cell that a hint is about, or a guess.
pub table Badge | offset: F64 | radius: F64 | rim: F64 | lettering: F64 {
  hint          | 37.0        | 15.0        | 2.5      | 22.0
  guess         | 27.0        | 22.0        | 3.0      | 36.0
}

// It's in the corner that a route's numbers keep out of.
pub fn draw_badge(pen: Pen, grid: Grid, cell: Int, badge: Badge) {
  corner = center(grid, cell).plus(Point { x: badge.offset, y: -badge.offset })
  disc(pen, corner, badge.radius, amber)
  stroke(pen, ink, badge.rim)
  write(pen, "?", corner, badge.lettering, ink)
}
