// What's printed on a slate before the player starts, and what the player adds to it.
import ./grid { Direction, Grid }

// A marker on the guideline. A double arrow has a second way, which ties with the first.
pub data Marker { way: Direction, tied_way: Direction? = none, distance: Size? = none }

pub fn Marker.points(self, direction: Direction) -> Bool {
  direction == @way or direction == @tied_way
}

pub fn Marker.ways(self) -> List<Direction> {
  Direction.all.filter(direction => @points(direction))
}

// Exits and markers are always in water.
pub type Clue = blank | exit | marker(Marker)

pub type Shade = unshaded | water | rock

pub table other_shade(shade: Shade) -> Shade {
  :water    => :rock
  :rock     => :water
  :unshaded => :unshaded
}

// A shade for each cell.
pub type Slate = List<Shade>

pub data Puzzle { grid: Grid, clues: List<Clue> } where clues.size == grid.size

// A puzzle that has only exits. Measuring it gives the distance to the nearest of those cells.
pub fn Puzzle.with_exits(grid: Grid, exits: [Int]) -> Puzzle {
  claim result.grid == grid
  claim every cell in 0..grid.size { result.is_exit(cell) == exits.has(cell) }

  clues = List.filled_by(grid.size, cell => if exits.has(cell) { Clue.exit } else { Clue.blank })
  Puzzle { grid, clues }
}

pub fn Puzzle.is_exit(self, cell: Int) -> Bool { @clues[cell] is :exit }

pub fn Puzzle.has_clue(self, cell: Int) -> Bool { @clues[cell] is not :blank }

pub fn Puzzle.marker(self, cell: Int) -> Marker? {
  if @clues[cell] is :marker(marker) { marker } else { none }
}

// The distance that's printed on a cell, which for an exit is 0.
pub fn Puzzle.given_distance(self, cell: Int) -> Int? {
  match @clues[cell] {
    :blank => none
    :exit => 0
    :marker(marker) => try marker.distance
  }
}

// Whether a shortest swim might leave the cell this way, for all that its own clue says.
pub fn Puzzle.allows(self, cell: Int, way: Direction) -> Bool {
  @marker(cell)?.points(way) else true
}

pub fn Puzzle.exit_cells(self) -> List<Int> { @grid.cells_where(cell => @is_exit(cell)) }

pub fn Puzzle.marker_cells(self) -> List<Int> {
  @grid.cells_where(cell => @marker(cell) is not none)
}

// The slate as the player gets it, with water only at the exits and markers.
pub fn Puzzle.fresh_slate(self) -> Slate {
  @clues.map(clue => if clue is :blank { Shade.unshaded } else { Shade.water })
}

// A slate fits a puzzle if it's the right size, and no exit or marker has been shaded over.
pub fn fits(puzzle: Puzzle, slate: [Shade]) -> Bool {
  claim result
    == (slate.size == puzzle.clues.size
      and every cell, shade in slate { puzzle.clues[cell] is :blank or shade == :water })

  if slate.size != puzzle.clues.size { return false }
  for cell, shade in slate {
    if puzzle.has_clue(cell) and shade != :water { return false }
  }

  true
}

// Whether all that's shaded on `slate` has the same shade on `later`.
pub spec fn keeps(slate: [Shade], later: [Shade]) -> Bool {
  slate.size == later.size
    and (every cell, shade in slate { shade == :unshaded or shade == later[cell] })
}
