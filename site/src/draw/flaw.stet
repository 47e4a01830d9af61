// Drawing a contradiction, so that it can be checked by eye.
import browser
import ../rules/flaws { Flaw }
import ../rules/grid { Direction, Grid }
import ../rules/puzzle { Puzzle, Shade }
import ../rules/routes { Route }
import ../rules/traps { find_trap }
import ./layout { Point, cell_size, center, full_span, margin, unit }
import ./pen { Pen, disc, ink, line, stroke, write }

const red = "#f0402f"
const pale = "#ffffff"

// Two routes may share cells, so each keeps to its own side of them.
const lane = Point { x: 15.0, y: 15.0 }

pub fn cells_of(puzzle: Puzzle, slate: [Shade], flaw: Flaw) -> List<Int> {
  match flaw.fault {
    :blocked(way) => [flaw.cell, puzzle.grid.step(flaw.cell, way) else flaw.cell]
    :stranded(pocket) => pocket
    :trapped(_) => find_trap(puzzle, slate).reaches().flat_map(reach => reach.cells)
    :too_far(hope) => hope.cells
    :shortcut(_, swim, hope) => swim.cells + hope.cells
  }
}

// A cell that a flaw's words blame, with the way that leads into a dead end if that's the flaw.
pub data Blame { cell: Int, way: Direction? = none }

pub fn find_blame(puzzle: Puzzle, slate: [Shade], flaw: Flaw) -> List<Blame> {
  if flaw.fault is not :trapped(_) { return [Blame { cell: flaw.cell }] }
  match find_trap(puzzle, slate) {
    :dead_end(reach) => [Blame { cell: reach.arrow.cell, way: reach.arrow.way }]
    :circle(legs) => legs.map(leg => Blame { cell: leg.arrow.cell })
  }
}

pub fn dim_all_but(pen: Pen, grid: Grid, cells: [Int]) {
  pen.begin_path()
  pen.rect(-margin(grid), -margin(grid), full_span(grid), full_span(grid))
  for cell in Set.of(cells) { trace_cell(pen, grid, cell) }
  pen.fill_style = "rgb(6 20 30 / 0.24)"
  pen.fill(:evenodd)
}

fn trace_cell(pen: Pen, grid: Grid, cell: Int) {
  at = center(grid, cell)
  pen.rect(at.x - cell_size / 2.0, at.y - cell_size / 2.0, cell_size, cell_size)
}

pub fn draw_flaw(pen: Pen, puzzle: Puzzle, slate: [Shade], flaw: Flaw) {
  grid = puzzle.grid
  match flaw.fault {
    :blocked(way) =>
      draw_cross(pen, center(grid, flaw.cell).plus(unit(way), times: cell_size * 0.72))
    :stranded(pocket) => cross_out(pen, puzzle, pocket)
    :trapped(_) => if find_trap(puzzle, slate) is :dead_end(reach) {
      cross_out(pen, puzzle, reach.cells)
    }
    :too_far(hope) => draw_route(pen, puzzle, hope, :hoped, 0.0)
    :shortcut(_, swim, hope) => {
      do_overlap = hope.cells.any(cell => swim.cells.has(cell) and not puzzle.has_clue(cell))
      apart = if do_overlap { 1.0 } else { 0.0 }
      draw_route(pen, puzzle, hope, :hoped, apart)
      draw_route(pen, puzzle, swim, :sure, -apart)
    }
  }
}

fn cross_out(pen: Pen, puzzle: Puzzle, cells: [Int]) {
  for cell in cells {
    if not puzzle.has_clue(cell) { draw_cross(pen, center(puzzle.grid, cell)) }
  }
}

fn draw_cross(pen: Pen, at: Point) {
  for (color, width) in [(pale, 13.0), (red, 7.0)] {
    for arm in [Point { x: 13.0, y: 13.0 }, Point { x: 13.0, y: -13.0 }] {
      line(pen, [at.plus(arm), at.plus(arm, times: -1.0)], color, width)
    }
  }
}

table Certainty | color: Str | lettering: Str {
  sure          | red        | pale
  hoped         | pale       | ink
}

// Each step of the route is numbered, apart from those that have a clue in the way.
fn draw_route(pen: Pen, puzzle: Puzzle, route: Route, certainty: Certainty, shift: F64) {
  points = route.cells.map(cell => center(puzzle.grid, cell).plus(lane, times: shift))
  if certainty == :hoped { pen.set_line_dash([4.0, 15.0]) }
  line(pen, points, ink, 13.0)
  line(pen, points, certainty.color, 8.0)
  pen.set_line_dash(List<F64>())
  for step, cell in route.cells {
    if puzzle.has_clue(cell) { continue }
    disc(pen, points[step], 17.0, certainty.color)
    stroke(pen, ink, 2.5)
    write(pen, "{step}", points[step], if step < 10 { 23.0 } else { 19.0 }, certainty.lettering)
  }
}
