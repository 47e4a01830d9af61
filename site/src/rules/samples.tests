// Puzzles and slates for other tests.
import random
import ./grid { Direction, Grid }
import ./judge { is_solution }
import ./notation { read_puzzle, read_slate }
import ./puzzle { Clue, Marker, Puzzle, Shade, Slate }
import ./survey { is_best_way, measure }

pub fn puzzle_of(text: Str) -> Puzzle { read_puzzle(text) else panic("that isn't a puzzle") }

pub fn slate_of(text: Str) -> Slate { read_slate(text) else panic("that isn't a slate") }

// A map of mostly water with two exits and no markers. Some of its water may be cut off.
pub fn random_map(edit rng: random.Rng, grid: Grid) -> (Puzzle, Slate) {
  var clues = List.filled(grid.size, Clue.blank), slate = List<Shade>()
  for _ in 0..grid.size {
    slate.push(if rng.chance(0.7) { :water } else { :rock })
  }

  for _ in 0..2 {
    cell = rng.below(grid.size)
    clues[cell] = :exit
    slate[cell] = :water
  }

  (Puzzle { grid, clues }, slate)
}

// Turns some cells of a map's water into markers. They're true of that map.
pub fn add_markers(edit rng: random.Rng, edit puzzle: Puzzle, slate: [Shade]) {
  distances = measure(puzzle, slate)
  for cell in 0..slate.size {
    ways = Direction.all.filter(way => is_best_way(puzzle.grid, distances, cell, way))
    if ways.is_empty() or ways.size > 2 or rng.chance(0.6) { continue }
    distance = if rng.chance(0.5) { Size.of(distances[cell] else 0) } else { none }
    puzzle.clues[cell] = :marker(Marker { way: ways[0], tied_way: ways.get(1), distance })
  }
}

// Every solution that keeps what's shaded on `slate`, found by trying them all.
pub fn all_solutions(puzzle: Puzzle, take slate: Slate) -> List<Slate> {
  cell = slate.find(:unshaded) else {
    return if is_solution(puzzle, slate) { [slate] } else { [] }
  }

  var watery = copy slate, rocky = slate
  watery[cell] = :water
  rocky[cell] = :rock
  all_solutions(puzzle, watery) + all_solutions(puzzle, rocky)
}
