// Why the lamp has an exit to start from, and why its tour ends.
part of tour

proof fn cave_has_exit(cave: Cave) {
  claim any cell in 0..cave.puzzle.grid.size { cave.puzzle.is_exit(cell) }

  loop_has_water(cave.puzzle.grid, cave.solution)
  if cave.solution.find(:water) is some(cell) {
    measured_water_gets_out(cave.puzzle, cave.solution, measure(cave.puzzle, cave.solution), cell)
  }
}

spec fn count_unlit(tour: [Int], size: Int) -> Int {
  range_list(0, size).count(cell => not tour.has(cell))
}

proof fn lights_more(before: [Int], after: [Int], lit: Int, size: Int) {
  require after.starts_with(before) and after.has(lit) and not before.has(lit) and size >= 0
  claim count_unlit(after, size) + Int(0 <= lit < size) <= count_unlit(before, size)
  decreases size

  if size > 0 { lights_more(before, after, lit, size - 1) }
}
