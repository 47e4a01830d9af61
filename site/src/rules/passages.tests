import random
import ./samples { random_map, slate_of }

test "a loop goes round rock" {
  expect count_loops(Grid(3, 3), slate_of("~~~ ~#~ ~~~")) == 1
  expect count_loops(Grid(5, 3), slate_of("~~~~~ ~#~#~ ~~~~~")) == 2
  expect count_loops(Grid(5, 3), slate_of("~~~~~ ~###~ ~~~~~")) == 1
}

test "an open pool isn't a loop" { expect count_loops(Grid(3, 3), slate_of("~~~ ~~~ ~~~")) == 0 }

test "a ring that's pinched shut at a corner isn't a loop" {
  expect count_loops(Grid(3, 3), slate_of("#~~ ~#~ ~~~")) == 0
}

// Counts from the water and not the rock. By Euler's formula, each join between cells that are
// already connected closes a ring, and a ring is a loop unless it's a pool of four cells.
fn count_rings(grid: Grid, slate: [Shade]) -> Int {
  var system = List.filled_by(slate.size, cell => cell), rings = 0
  for cell in grid.cells_where(cell => slate[cell] == :water) {
    ahead = [grid.step(cell, :east), grid.step(cell, :south)]
      .filter_map(next => next)
      .filter(next => slate[next] == :water)
    if ahead.size == 2 and slate[cell + grid.width + 1] == :water { rings -= 1 }
    for next in ahead {
      (kept, merged) = (system[cell], system[next])
      if kept == merged { rings += 1 }
      system = system.map(it => if it == merged { kept } else { it })
    }
  }

  rings
}

test "there are as many islands as loops of water, on every map of 4 by 4" {
  for bits in 0..1 << 16 {
    slate =
      List.filled_by(16, cell => if (bits >> cell) & 1 == 1 { Shade.water } else { Shade.rock })
    expect count_loops(Grid(4, 4), slate) == count_rings(Grid(4, 4), slate)
  }
}

test "there are as many islands as loops of water, on larger maps" (seed: u32) {
  var rng = random.new(seed)
  grid = Grid(rng.between(3, 12), rng.between(3, 12))
  (_, slate) = random_map(edit rng, grid)
  expect count_loops(grid, slate) == count_rings(grid, slate)
}

test "water that's split in two isn't one system" {
  expect is_one_system(Grid(3, 2), slate_of("~#~ ~~~"))
  expect not is_one_system(Grid(3, 2), slate_of("~#~ ~#~"))
}
