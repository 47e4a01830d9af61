// Drawing a contradiction, so that it can be checked by eye.
import browser
import ../rules/flaws { Flaw }
import ../rules/grid { Direction, Grid }
import ../rules/puzzle { Puzzle, Shade }
import ../rules/routes { Route }
import ../rules/traps { Trap, find_trap }
import ./layout { Point, cell_size, center, full_span, margin, unit }
import ./pen { Pen, disc, ink, line, stroke, write }

const red = "#f0402f"
const pale = "#ffffff"

// Two routes may share cells, so each keeps to its own side of them.
const lane = Point { x: 15.0, y: 15.0 }

// A cell that a flaw's words blame, with the way that leads into a dead end if that's the flaw.
pub data Blame { cell: Int, way: Direction? = none }

// A route as it's drawn, moved aside by `shift` lanes.
data Track { route: Route, certainty: Certainty, shift: F64 = 0.0 }

// All that a flaw's picture has. `cells` are those that it's about, which a hint doesn't dim.
pub type Diagram {
  pub readonly cells: List<Int>,
  pub readonly blamed: List<Blame>,
  crosses: List<Point> = [],
  tracks: List<Track> = [],
}

pub fn Diagram.of(puzzle: Puzzle, slate: [Shade], flaw: Flaw) -> Diagram {
  blamed: List<Blame> = [Blame { cell: flaw.cell }]
  match flaw.fault {
    :blocked(way) => Diagram {
      cells: [flaw.cell, puzzle.grid.step(flaw.cell, way) else flaw.cell],
      blamed,
      crosses: [center(puzzle.grid, flaw.cell).plus(unit(way), times: cell_size * 0.72)],
    }
    :stranded(pocket) => Diagram { cells: pocket, blamed, crosses: crosses_on(puzzle, pocket) }
    :trapped(_) => diagram_of_trap(puzzle, find_trap(puzzle, slate))
    :too_far(hope) => Diagram {
      cells: hope.cells,
      blamed,
      tracks: [Track { route: hope, certainty: :hoped }],
    }
    :shortcut(_, swim, hope) => {
      do_overlap = hope.cells.any(cell => swim.cells.has(cell) and not puzzle.has_clue(cell))
      apart = if do_overlap { 1.0 } else { 0.0 }
      tracks: List<Track> = [
        Track { route: hope, certainty: :hoped, shift: apart },
        Track { route: swim, certainty: :sure, shift: -apart },
      ]

      Diagram { cells: swim.cells + hope.cells, blamed, tracks }
    }
  }
}

fn diagram_of_trap(puzzle: Puzzle, trap: Trap) -> Diagram {
  match trap {
    :dead_end(reach) => Diagram {
      cells: reach.cells,
      blamed: [Blame { cell: reach.arrow.cell, way: reach.arrow.way }],
      crosses: crosses_on(puzzle, reach.cells),
    }
    :circle(legs) => Diagram {
      cells: legs.flat_map(leg => leg.cells),
      blamed: legs.map(leg => Blame { cell: leg.arrow.cell }),
    }
  }
}

fn crosses_on(puzzle: Puzzle, cells: [Int]) -> List<Point> {
  cells.filter(cell => not puzzle.has_clue(cell)).map(cell => center(puzzle.grid, cell))
}

pub fn draw_diagram(pen: Pen, puzzle: Puzzle, diagram: Diagram) {
  for at in diagram.crosses { draw_cross(pen, at) }
  for track in diagram.tracks {
    draw_route(pen, puzzle, track.route, track.certainty, track.shift)
  }
}

pub fn dim_all_but(pen: Pen, grid: Grid, cells: [Int]) {
  pen.begin_path()
  pen.rect(-margin(grid), -margin(grid), full_span(grid), full_span(grid))
  for cell in Set.of(cells) { trace_cell(pen, grid, cell) }
  pen.fill_style = "rgb(6 20 30 / 0.24)"
  pen.fill(:evenodd)
}

fn trace_cell(pen: Pen, grid: Grid, cell: Int) {
  at = center(grid, cell)
  pen.rect(at.x - cell_size / 2.0, at.y - cell_size / 2.0, cell_size, cell_size)
}

fn draw_cross(pen: Pen, at: Point) {
  for (color, width) in [(pale, 13.0), (red, 7.0)] {
    for arm in [Point { x: 13.0, y: 13.0 }, Point { x: 13.0, y: -13.0 }] {
      line(pen, [at.plus(arm), at.plus(arm, times: -1.0)], color, width)
    }
  }
}

table Certainty | color: Str | lettering: Str {
  sure          | red        | pale
  hoped         | pale       | ink
}

// Each step of the route is numbered, apart from those that have a clue in the way.
fn draw_route(pen: Pen, puzzle: Puzzle, route: Route, certainty: Certainty, shift: F64) {
  points = route.cells.map(cell => center(puzzle.grid, cell).plus(lane, times: shift))
  if certainty == :hoped { pen.set_line_dash([4.0, 15.0]) }
  line(pen, points, ink, 13.0)
  line(pen, points, certainty.color, 8.0)
  pen.set_line_dash(List<F64>())
  for step, cell in route.cells {
    if puzzle.has_clue(cell) { continue }
    disc(pen, points[step], 17.0, certainty.color)
    stroke(pen, ink, 2.5)
    write(pen, "{step}", points[step], if step < 10 { 23.0 } else { 19.0 }, certainty.lettering)
  }
}
