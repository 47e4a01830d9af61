table offset(direction: Direction) -> (Int, Int) {
  :north => (0, -1)
  :east  => (1, 0)
  :south => (0, 1)
  :west  => (-1, 0)
}

test "a step moves by one row or column, and never wraps round" (width: Side, height: Side) {
  grid = Grid(width, height)
  for cell in 0..grid.size {
    for direction in Direction.all {
      (across, down) = offset(direction)
      expected = grid.cell_at(grid.column(cell) + across, grid.row(cell) + down)
      expect grid.step(cell, direction) == expected
    }
  }
}

test "cells are named by column and row" {
  grid = Grid(4, 3)
  expect [0, 3, 6, 8].map(cell => grid.name(cell)) == ["A1", "D1", "C2", "A3"]
}

test "only a cell on the edge has an outward side" {
  grid = Grid(4, 3)
  expect grid.outward(4) == :west and grid.outward(10) == :south
  expect grid.outward(5) is none
}

test "the end of one row isn't beside the start of the next" {
  grid = Grid(4, 3)
  expect grid.direction(3, 4) is none and grid.gap(3, 4) == 4
  expect grid.direction(5, 1) == :north
}
