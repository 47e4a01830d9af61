// Small helpers for the canvas.
import browser
import math { tau }
import ../rules/grid { Grid }
import ../rules/puzzle { Shade }
import ./layout { Point, full_span, margin, noise }
import ./outline { outlines }

pub type Pen = CanvasRenderingContext2D

pub const ink = "#10222e"
pub const amber = "#ffc247"

// Wipes a square canvas, gives it the screen's pixels for a `width` in CSS pixels, and scales it to
// the layout's units.
pub fn prepare(canvas: HTMLCanvasElement, width: Int, grid: Grid) -> Pen? {
  pixels = (F64(width) * window.device_pixel_ratio).round().to_int_clamped(1, 2400)
  if canvas.width != pixels or canvas.height != pixels {
    canvas.width = pixels
    canvas.height = pixels
  }

  pen = try canvas.get_context("2d")
  pen.reset()
  scale = F64(pixels) / full_span(grid)
  pen.scale(scale, scale)
  pen.translate(margin(grid), margin(grid))
  pen.line_cap = :round
  pen.line_join = :round
  pen
}

pub fn cover(pen: Pen, grid: Grid, color: Str) {
  pen.fill_style = color
  pen.fill_rect(-margin(grid), -margin(grid), full_span(grid), full_span(grid))
}

pub fn circle(pen: Pen, at: Point, radius: F64) {
  pen.begin_path()
  pen.arc(at.x, at.y, radius, 0, tau)
}

pub fn disc(pen: Pen, at: Point, radius: F64, color: Str) {
  circle(pen, at, radius)
  pen.fill_style = color
  pen.fill()
}

pub fn trace_line(pen: Pen, points: [Point]) {
  pen.begin_path()
  for point in points { pen.line_to(point.x, point.y) }
}

pub fn stroke(pen: Pen, color: Str, width: F64) {
  pen.stroke_style = color
  pen.line_width = width
  pen.stroke()
}

pub fn line(pen: Pen, points: [Point], color: Str, width: F64) {
  trace_line(pen, points)
  stroke(pen, color, width)
}

pub fn write(pen: Pen, text: Str, at: Point, size: F64, color: Str, weight: Int = 700) {
  pen.font = "{weight} {size}px system-ui, sans-serif"
  pen.text_align = :center
  pen.text_baseline = :alphabetic
  pen.fill_style = color
  pen.fill_text(text, at.x, at.y + size * 0.36)
}

// Fills a disc with light that fades toward its rim. `rgb` is three numbers, as in "255 240 200".
pub fn glow(pen: Pen, at: Point, radius: F64, rgb: Str, strength: F64) {
  light = pen.create_radial_gradient(at.x, at.y, 0, at.x, at.y, radius)
  light.add_color_stop(0, "rgb({rgb} / {strength})")
  light.add_color_stop(0.5, "rgb({rgb} / {strength * 0.55})")
  light.add_color_stop(1, "rgb({rgb} / 0)")
  pen.fill_style = light
  circle(pen, at, radius)
  pen.fill()
}

// Makes a path round all the cells of one shade. `rounding` is the share of a side that each corner
// takes, and each corner is moved by up to `wobble`, as if it were drawn by hand.
pub fn trace_shade(pen: Pen, grid: Grid, slate: [Shade], shade: Shade, rounding: F64, wobble: F64) {
  pen.begin_path()
  for ring in outlines(grid, slate, shade) {
    corners =
      ring.map(at => at.plus(Point { x: noise(at), y: noise(at, salt: 1.0) }, times: wobble))
    for i, corner in corners {
      from = corner.toward(corners[(i + corners.size - 1) % corners.size], rounding)
      to = corner.toward(corners[(i + 1) % corners.size], rounding)
      if i == 0 { pen.move_to(from.x, from.y) } else { pen.line_to(from.x, from.y) }
      pen.quadratic_curve_to(corner.x, corner.y, to.x, to.y)
    }

    pen.close_path()
  }
}
