// Drawing exits and markers.
import browser
import math { tau }
import ../rules/grid { Direction, Grid }
import ../rules/puzzle { Marker }
import ./layout { Point, at_angle, cell_size, center, margin, unit }
import ./pen { Pen, amber, disc, glow, ink, line, stroke, trace_line, write }

const sunlight = "#fff6c9"

// A marker is `met` while it's true of the water that's shaded.
pub table Standing | color: Str {
  open             | amber
  met              | "#e9fff1"
  broken           | "#ff7a6b"
}

// If the standing is of `only` one way, a double arrow's other way is drawn as open.
pub fn draw_marker(
  pen: Pen,
  at: Point,
  marker: Marker,
  standing: Standing,
  only: Direction? = none,
) {
  // The whole shape is outlined first and filled afterward, so that its parts merge.
  ways = marker.ways()
  fill_marker(pen, at, marker, ways, ink, 6.0)
  if only is some(way) and ways.size > 1 {
    fill_marker(pen, at, marker, ways.filter(other => other != way), Standing.open.color, 0.0)
    fill_marker(pen, at, marker, [way], standing.color, 0.0)
  } else {
    fill_marker(pen, at, marker, ways, standing.color, 0.0)
  }

  if marker.distance is some(distance) {
    write(pen, "{distance}", at, if distance < 10 { 31.0 } else { 26.0 }, ink)
  }

  if standing == :met { draw_tick(pen, at.plus(Point { x: 31.0, y: 31.0 })) }
}

fn fill_marker(pen: Pen, at: Point, marker: Marker, ways: [Direction], color: Str, border: F64) {
  is_lone_arrow = marker.distance is none and marker.tied_way is none
  (tail, neck, tip, flare) = if is_lone_arrow {
    (-28.0, 8.0, 36.0, 19.0)
  } else {
    (0.0, 24.0, 43.0, 14.0)
  }

  for way in ways {
    along = unit(way)
    base = at.plus(along, times: neck)
    line(pen, [at.plus(along, times: tail), base], color, 12.0 + border)
    trace_line(pen, [
      base.plus(along.turned(), times: flare),
      at.plus(along, times: tip),
      base.plus(along.turned(), times: -flare),
    ])
    pen.close_path()
    pen.fill_style = color
    pen.fill()
    stroke(pen, color, 3.0 + border)
  }

  if marker.distance is not none { disc(pen, at, 22.0 + border / 2.0, color) }
}

fn draw_tick(pen: Pen, at: Point) {
  disc(pen, at, 11.0, "#0c6b45")
  points = [Point { x: -5.0, y: 0.5 }, Point { x: -1.5, y: 4.0 }, Point { x: 5.0, y: -4.0 }]
  line(pen, points.map(point => at.plus(point)), "#ffffff", 3.0)
}

// The daylight that comes through the margin to an exit.
pub fn draw_opening(pen: Pen, grid: Grid, cell: Int) {
  along = unit(grid.outward(cell) else return)
  across = along.turned()
  near = center(grid, cell).plus(along, times: cell_size * 0.46)
  far = near.plus(along, times: cell_size * 0.04 + margin(grid))
  light = pen.create_linear_gradient(near.x, near.y, far.x, far.y)
  light.add_color_stop(0, "#3ea6cd")
  light.add_color_stop(0.5, "#a9e6ee")
  light.add_color_stop(1, sunlight)
  trace_line(pen, [
    near.plus(across, times: 26.0),
    far.plus(across, times: 46.0),
    far.plus(across, times: -46.0),
    near.plus(across, times: -26.0),
  ])
  pen.fill_style = light
  pen.fill()
}

pub fn draw_sun(pen: Pen, at: Point) {
  glow(pen, at, 56.0, "200 245 255", 0.85)
  for ray in 0..8 {
    along = at_angle(F64(ray) * tau / 8.0)
    line(pen, [at.plus(along, times: 24.0), at.plus(along, times: 33.0)], "#ffffff", 5.0)
  }

  disc(pen, at, 16.0, sunlight)
  stroke(pen, "#ffffff", 3.0)
}
