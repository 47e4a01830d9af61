// The outlines of bodies of water and rock.
import ../rules/grid { Direction, Grid, opposite }
import ../rules/puzzle { Shade }
import ./layout { Point, cell_size, center, unit }

// One side of a cell.
data Edge { cell: Int, side: Direction }

table clockwise(direction: Direction) -> Direction {
  :north => :east
  :east  => :south
  :south => :west
  :west  => :north
}

// Each ring of grid corners that borders the shade, with the shade on its right. Rocks that touch
// at a corner are joined there and water isn't, since nobody can swim through such a gap.
pub fn outlines(grid: Grid, slate: [Shade], shade: Shade) -> List<List<Point>> {
  var rings = List<List<Point>>(), traced = Set<Edge>()
  for cell in 0..grid.size {
    if slate[cell] != shade { continue }
    for side in Direction.all {
      if same_shade_at(grid, slate, cell, side) is not none { continue }
      var edge = Edge { cell, side }, ring = List<Point>()
      while not traced.has(edge) {
        traced.add(edge)
        ring.push(end_of(grid, edge))
        edge = next_edge(grid, slate, edge)
      }

      if not ring.is_empty() { rings.push(ring) }
    }
  }

  rings
}

fn same_shade_at(grid: Grid, slate: [Shade], cell: Int, direction: Direction) -> Int? {
  next = try grid.step(cell, direction)
  if slate[next] == slate[cell] { next } else { none }
}

fn end_of(grid: Grid, edge: Edge) -> Point {
  half = cell_size / 2.0
  center(grid, edge.cell)
    .plus(unit(edge.side), times: half)
    .plus(unit(clockwise(edge.side)), times: half)
}

fn next_edge(grid: Grid, slate: [Shade], edge: Edge) -> Edge {
  shade = slate[edge.cell]
  forward = clockwise(edge.side)
  ahead = same_shade_at(grid, slate, edge.cell, forward)
  if grid.step(edge.cell, forward) is some(front)
      and grid.step(front, edge.side) is some(diagonal) {
    if slate[diagonal] == shade and (ahead is not none or shade == :rock) {
      return Edge { cell: diagonal, side: opposite(forward) }
    }
  }

  if ahead is some(cell) {
    Edge { cell, side: edge.side }
  } else {
    Edge { cell: edge.cell, side: forward }
  }
}
