// Drawing the lamp's tour: a dark cave that's revealed by a diver's light.
import browser
import math { tau }
import ../rules/cave { Cave }
import ../rules/grid { Grid }
import ./layout { Point, at_angle, cell_size, cell_under, center, full_span, margin, noise }
import ./pen { Pen, circle, cover, disc, glow, line, stroke, trace_line }

const beam_length = 420.0
const beam_spread = 0.5
const beam_rays = 56

// `backdrop` is a picture of the whole cave. `progress` is how many steps of the tour have been
// swum. `dawn` goes from 0, when only the lamp gives light, to 1, when everything is lit.
pub fn draw_tour(
  pen: Pen,
  backdrop: HTMLCanvasElement,
  cave: Cave,
  tour: [Int],
  progress: F64,
  dawn: F64,
) {
  grid = cave.puzzle.grid
  at = position(grid, tour, progress)
  heading = heading_at(grid, tour, progress)
  beam = cast_beam(cave, at, heading)

  // The light is drawn first, as a mask, and the cave shows only where the mask is.
  pen.save()
  cover(pen, grid, "rgb(0 0 0 / {0.07 + 0.93 * dawn})")
  passed = tour[..progress.to_int_clamped(0, tour.size - 1) + 1]
  for cell in Set.of(passed) {
    glow(pen, center(grid, cell), cell_size * 1.25, "0 0 0", 0.32)
  }

  for exit in cave.puzzle.exit_cells() {
    glow(pen, center(grid, exit), cell_size * 1.3, "0 0 0", 0.8)
  }

  glow(pen, at, cell_size * 1.3, "0 0 0", 0.95)
  fill_beam(pen, beam, "0 0 0", 1.0)
  pen.global_composite_operation = :source_atop
  pen.draw_image(backdrop, -margin(grid), -margin(grid), full_span(grid), full_span(grid))
  pen.global_composite_operation = :destination_over
  cover(pen, grid, "#02070d")

  pen.global_alpha = 1.0 - dawn
  pen.global_composite_operation = :lighter
  fill_beam(pen, beam, "255 232 170", 0.26)
  pen.global_composite_operation = :source_over
  draw_bubbles(pen, grid, tour, progress)
  draw_diver(pen, at, heading, progress)
  pen.restore()
}

// Averaging over a stretch of the tour rounds its corners off.
fn position(grid: Grid, tour: [Int], progress: F64) -> Point {
  var sum = Point { x: 0.0, y: 0.0 }
  for i in -4..=4 {
    along = (progress + F64(i) * 0.1).clamp(0.0, F64(tour.size - 1))
    step = along.to_int_clamped(0, tour.size - 1)
    next = center(grid, tour[min(step + 1, tour.size - 1)])
    sum = sum.plus(center(grid, tour[step]).toward(next, along - F64(step)), times: 1.0 / 9.0)
  }

  sum
}

// The diver turns smoothly from one step's direction to the next, even to back out of a dead end.
fn heading_at(grid: Grid, tour: [Int], progress: F64) -> F64 {
  corner = progress.round().to_int_clamped(0, tour.size - 1)
  (before, after) = (step_angle(grid, tour, corner - 1), step_angle(grid, tour, corner))
  turn = after - before - tau * ((after - before) / tau).round()
  before + turn * (progress - F64(corner) + 0.5)
}

fn step_angle(grid: Grid, tour: [Int], step: Int) -> F64 {
  from = step.clamp(0, tour.size - 2)
  center(grid, tour[from + 1]).plus(center(grid, tour[from]), times: -1.0).angle()
}

// The lamp's own point, and then the end of each ray. A ray goes a little way into the rock that
// stops it, so that the wall is lit.
fn cast_beam(cave: Cave, from: Point, heading: F64) -> List<Point> {
  var beam: List<Point> = [from]
  for ray in 0..=beam_rays {
    along = at_angle(heading + beam_spread * (2.0 * F64(ray) / F64(beam_rays) - 1.0))
    var reach = 0.0
    while reach < beam_length and is_water(cave, from.plus(along, times: reach)) { reach += 1.5 }
    beam.push(from.plus(along, times: reach + 12.0))
  }

  beam
}

fn is_water(cave: Cave, at: Point) -> Bool {
  cell_under(cave.puzzle.grid, at) is some(cell) and cave.solution[cell] == :water
}

// Narrower and narrower fans are laid over each other, which softens the beam's edges.
fn fill_beam(pen: Pen, beam: [Point], rgb: Str, strength: F64) {
  lamp = beam[0]
  light = pen.create_radial_gradient(lamp.x, lamp.y, 0, lamp.x, lamp.y, beam_length)
  light.add_color_stop(0, "rgb({rgb} / {strength * 0.3})")
  light.add_color_stop(1, "rgb({rgb} / 0)")
  pen.fill_style = light
  for trim in 0..beam_rays / 2 - 8 by 4 {
    trace_line(pen, [lamp] + beam[1 + trim..beam.size - trim])
    pen.fill()
  }
}

// Three bubbles are let out on each step, and swell as they fade.
fn draw_bubbles(pen: Pen, grid: Grid, tour: [Int], progress: F64) {
  newest = (progress * 3.0).to_int_clamped(0, 3 * tour.size)
  for bubble in max(newest - 8, 0)..newest {
    born = F64(bubble) / 3.0
    age = (progress - born) / 3.0
    start = position(grid, tour, born)
    drift = Point { x: noise(start, salt: born), y: noise(start, salt: born + 1.0) }
    circle(pen, start.plus(drift, times: 10.0 + 22.0 * age), 2.5 + 5.0 * age)
    stroke(pen, "rgb(225 248 255 / {0.8 * (1.0 - age)})", 1.6)
  }
}

// The diver is seen from above, facing along the x axis.
fn draw_diver(pen: Pen, at: Point, heading: F64, progress: F64) {
  suit = "#0a141d"
  pen.translate(at.x, at.y)
  pen.rotate(heading)
  for side in [-1.0, 1.0] {
    kick = (progress * tau).sin() * 4.0
    ankle = Point { x: -40.0, y: side * (8.0 + kick) }
    line(pen, [Point { x: -18.0, y: side * 4.0 }, ankle], suit, 8.0)
    line(pen, [ankle, Point { x: -55.0, y: side * (10.0 + 2.0 * kick) }], "#ff6f4f", 9.0)
    line(
      pen,
      [
        Point { x: 0.0, y: side * 9.0 },
        Point { x: 11.0, y: side * 14.0 },
        Point { x: 23.0, y: side * 3.0 },
      ],
      suit,
      5.5,
    )
  }

  line(pen, [Point { x: -16.0, y: 0.0 }, Point { x: -2.0, y: 0.0 }], suit, 21.0)
  for side in [-4.2, 4.2] {
    line(pen, [Point { x: -19.0, y: side }, Point { x: -3.0, y: side }], "#dfe7ea", 7.0)
  }

  disc(pen, Point { x: 10.0, y: 0.0 }, 7.5, suit)
  glow(pen, Point { x: 26.0, y: 0.0 }, 24.0, "255 246 210", 0.95)
  disc(pen, Point { x: 26.0, y: 0.0 }, 4.5, "#ffffff")
}
