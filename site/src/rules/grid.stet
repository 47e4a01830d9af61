// The squares of a slate. A cell is a number, counted along each row from the top left.

pub type Direction = north | east | south | west

pub table opposite(direction: Direction) -> Direction {
  :north => :south
  :east  => :west
  :south => :north
  :west  => :east
}

// A column is named by a letter, so there can be no more than 26.
pub type Side = Int where 1 <= it <= 26

pub type Grid { pub readonly width: Side, pub readonly height: Side, pub readonly size: Size }
  claim @size == @width * @height

pub fn Grid.new(width: Side, height: Side) -> Grid { Grid { width, height, size: width * height } }

pub fn Grid.has(self, cell: Int) -> Bool { 0 <= cell < @size }

pub fn Grid.column(self, cell: Int) -> Int { cell % @width }

pub fn Grid.row(self, cell: Int) -> Int { cell / @width }

// Each cell has a column and a row that are on the slate, and no other cell has the same two.
pub proof fn cells_have_places(grid: Grid, cell: Int) {
  require grid.has(cell)
  claim 0 <= grid.column(cell) < grid.width and 0 <= grid.row(cell) < grid.height
  claim cell == grid.row(cell) * grid.width + grid.column(cell)
}

pub fn Grid.cell_at(self, column: Int, row: Int) -> Int? {
  claim (result is not none) == (0 <= column < @width and 0 <= row < @height)
  claim if result is some(cell) { @has(cell) and @column(cell) == column and @row(cell) == row }

  if 0 <= column < @width and 0 <= row < @height { row * @width + column } else { none }
}

pub inline fn Grid.cells_where(self, is_wanted: fn(Int) -> Bool) -> List<Int> {
  claim every cell in result { @has(cell) and is_wanted(cell) }
  claim every cell in 0..@size {
    if is_wanted(cell) { result.has(cell) }
  }

  var cells = List<Int>()
  for cell in 0..@size {
    if is_wanted(cell) { cells.push(cell) }
  }

  cells
}

// The cell that's one step away, or none at the slate's edge.
pub fn Grid.step(self, cell: Int, direction: Direction) -> Int? {
  claim if result is some(next) { @has(cell) and @has(next) and next != cell }

  if not @has(cell) { return none }
  next = match direction {
    :north => cell - @width
    :south => cell + @width
    :east if (cell + 1) % @width != 0 => cell + 1
    :west if cell % @width != 0 => cell - 1
    else => return none
  }

  if @has(next) { next } else { none }
}

// A step goes to the next column or row in its own direction, and never wraps round the slate.
pub proof fn steps_go_straight(grid: Grid, cell: Int) {
  require grid.has(cell)

  spec column = grid.column(cell)
  spec row = grid.row(cell)
  claim grid.step(cell, :north) == grid.cell_at(column, row - 1)
  claim grid.step(cell, :east) == grid.cell_at(column + 1, row)
  claim grid.step(cell, :south) == grid.cell_at(column, row + 1)
  claim grid.step(cell, :west) == grid.cell_at(column - 1, row)
}

pub proof fn steps_reverse(grid: Grid, cell: Int, direction: Direction) {
  claim if grid.step(cell, direction) is some(next) { grid.step(next, opposite(direction)) == cell }
}

pub fn Grid.neighbors(self, cell: Int) -> List<Int> {
  claim every next in result {
    @has(next) and any direction: Direction { @step(cell, direction) == next }
  }

  claim every direction: Direction {
    if @step(cell, direction) is some(next) { result.has(next) }
  }

  Direction.all.filter_map(direction => @step(cell, direction))
}

// Which way `to` is from `from`, or none if they aren't side by side.
pub fn Grid.direction(self, from: Int, to: Int) -> Direction? {
  Direction.all.first_where(direction => @step(from, direction) == to)
}

// A side of the cell that's on the slate's edge, if it has one.
pub fn Grid.outward(self, cell: Int) -> Direction? {
  claim if @has(cell) { (result is none) == @is_inland(cell) }

  Direction.all.first_where(direction => @step(cell, direction) is none)
}

pub spec fn Grid.is_inland(self, cell: Int) -> Bool {
  @has(cell) and 0 < @column(cell) < @width - 1 and 0 < @row(cell) < @height - 1
}

// How many steps apart two cells would be if there were no rock.
pub fn Grid.gap(self, from: Int, to: Int) -> Int {
  (@column(from) - @column(to)).abs() + (@row(from) - @row(to)).abs()
}

// A name such as "C5", as on the slate's margins.
pub fn Grid.name(self, cell: Int) -> Text { "{column_name(@column(cell))}{@row(cell) + 1}" }

pub fn column_name(column: Int) -> Str { "ABCDEFGHIJKLMNOPQRSTUVWXYZ"[column..column + 1] }
