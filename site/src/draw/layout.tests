test "a cell's center is in that cell" {
  grid = Grid(7, 7)
  for cell in 0..grid.size { expect cell_under(grid, center(grid, cell)) == cell }
}

test "the margin is in no cell" {
  grid = Grid(5, 5)
  expect cell_under(grid, from_canvas(grid, each(0.05, 0.95, -3.0), 0.5)) is none
  expect cell_under(grid, from_canvas(grid, 0.07, 0.93)) == 20
}
