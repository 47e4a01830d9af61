// Where things go in a picture of a cave. A cell is 100 units wide whatever the canvas's size, and
// the origin is at the top left corner of the first cell.
import ../rules/grid { Direction, Grid }

pub const cell_size = 100.0

pub data Point { x: F64, y: F64 }

pub fn Point.plus(self, other: Point, times: F64 = 1.0) -> Point {
  Point { x: @x + other.x * times, y: @y + other.y * times }
}

pub fn Point.toward(self, other: Point, share: F64) -> Point {
  Point { x: @x + (other.x - @x) * share, y: @y + (other.y - @y) * share }
}

// A quarter turn clockwise.
pub fn Point.turned(self) -> Point { Point { x: -@y, y: @x } }

pub fn Point.angle(self) -> F64 { @y.atan2(@x) }

pub fn at_angle(angle: F64) -> Point { Point { x: angle.cos(), y: angle.sin() } }

pub table unit(direction: Direction) -> Point {
  :north => Point { x: 0.0, y: -1.0 }
  :east  => Point { x: 1.0, y: 0.0 }
  :south => Point { x: 0.0, y: 1.0 }
  :west  => Point { x: -1.0, y: 0.0 }
}

pub fn center(grid: Grid, cell: Int) -> Point {
  Point {
    x: (F64(grid.column(cell)) + 0.5) * cell_size,
    y: (F64(grid.row(cell)) + 0.5) * cell_size,
  }
}

pub fn cell_under(grid: Grid, point: Point) -> Int? {
  grid.cell_at(
    try (point.x / cell_size).floor().to_int(),
    try (point.y / cell_size).floor().to_int(),
  )
}

// The width of the square that the cells fill.
pub fn span(grid: Grid) -> F64 { F64(max(grid.width, grid.height)) * cell_size }

// The margin takes the same share of every picture, so its lettering is always the same size.
pub fn margin(grid: Grid) -> F64 { span(grid) * 0.07 }

pub fn full_span(grid: Grid) -> F64 { span(grid) + 2.0 * margin(grid) }

// The point that's these shares of the way across and down the canvas.
pub fn from_canvas(grid: Grid, across: F64, down: F64) -> Point {
  Point { x: across * full_span(grid) - margin(grid), y: down * full_span(grid) - margin(grid) }
}

// A number from -1 to 1 that looks random, but is always the same for the same point.
pub fn noise(point: Point, salt: F64 = 0.0) -> F64 {
  wave = (point.x * 12.9898 + point.y * 78.233 + salt * 37.719).sin() * 43758.5453
  (wave - wave.floor()) * 2.0 - 1.0
}
