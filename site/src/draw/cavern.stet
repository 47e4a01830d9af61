// Drawing a finished map as the cave that it stands for.
import browser
import math { tau }
import ../rules/grid { Direction, Grid }
import ../rules/puzzle { Puzzle, Shade }
import ../rules/survey { is_best_way, measure }
import ./clues { draw_marker, draw_opening, draw_sun }
import ./layout { Point, at_angle, cell_size, center, noise, unit }
import ./pen { Pen, cover, disc, glow, line, stroke, trace_line, trace_shade }

const rounding = 0.42
const wobble = 7.0

pub fn draw_cavern(pen: Pen, puzzle: Puzzle, slate: [Shade]) {
  grid = puzzle.grid
  distances = measure(puzzle, slate)
  draw_limestone(pen, grid)
  for cell in puzzle.exit_cells() { draw_opening(pen, grid, cell) }

  // Ledges step down from the rock to the water's edge.
  trace_shade(pen, grid, slate, :water, rounding, wobble)
  stroke(pen, "rgb(255 226 178 / 0.08)", 54.0)
  stroke(pen, "rgb(255 226 178 / 0.14)", 30.0)
  stroke(pen, "#b89a70", 10.0)
  draw_water(pen, grid, slate, distances)
  draw_guideline(pen, grid, distances)
  for cell, clue in puzzle.clues {
    if clue is :exit { draw_sun(pen, center(grid, cell)) }
    if clue is :marker(marker) { draw_marker(pen, center(grid, cell), marker, :open) }
  }
}

// The rock is made of overlapping slabs, which go on into the margin.
fn draw_limestone(pen: Pen, grid: Grid) {
  cover(pen, grid, "#41362d")
  for row in -2..2 * grid.height + 3 {
    for column in -2..2 * grid.width + 3 {
      spot = Point { x: F64(column) * cell_size / 2.0, y: F64(row) * cell_size / 2.0 }
      corners = List.filled_by(5, i => {
        angle = (F64(i) + noise(spot, salt: F64(i)) * 0.3) * tau / 5.0 + noise(spot) * tau
        spot.plus(at_angle(angle), times: 40.0 + 12.0 * noise(spot, salt: F64(i + 5)))
      })

      trace_line(pen, corners)
      pen.fill_style = "hsl(28 17% {21.0 + 4.5 * noise(spot, salt: 11.0)}%)"
      pen.fill()
    }
  }
}

// Water is bright near the open air, and gets darker the longer the swim.
fn draw_water(pen: Pen, grid: Grid, slate: [Shade], distances: [Int?]) {
  deepest = F64(max(distances.map(distance => distance else 0).max() else 0, 1))
  trace_shade(pen, grid, slate, :water, rounding, wobble)
  pen.fill_style = "#0d3f7c"
  pen.fill()
  pen.save()
  pen.clip()
  for cell, distance in distances {
    nearness = 1.0 - F64(distance else continue) / deepest
    glow(pen, center(grid, cell), cell_size * 1.05, "38 196 214", 0.72 * nearness)
  }

  trace_shade(pen, grid, slate, :water, rounding, wobble)
  stroke(pen, "rgb(2 18 40 / 0.14)", 34.0)
  stroke(pen, "rgb(2 18 40 / 0.25)", 12.0)
  pen.restore()
}

// The line runs along every shortest swim.
fn draw_guideline(pen: Pen, grid: Grid, distances: [Int?]) {
  for cell in 0..grid.size {
    at = center(grid, cell)
    for way in Direction.all {
      if not is_best_way(grid, distances, cell, way) { continue }
      line(pen, [at, at.plus(unit(way), times: cell_size)], "#f4edd6", 2.5)
      disc(pen, at, 3.5, "#f4edd6")
    }
  }
}
