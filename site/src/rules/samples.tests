// Puzzles and slates for other tests.
import random
import ./grid { Direction, Grid }
import ./notation { read_puzzle, read_slate }
import ./puzzle { Clue, Puzzle, Shade, Slate }

pub fn puzzle_of(text: Str) -> Puzzle { read_puzzle(text) else panic("that isn't a puzzle") }

pub fn slate_of(text: Str) -> Slate { read_slate(text) else panic("that isn't a slate") }

// A map of mostly water with two exits and no markers. Some of its water may be cut off.
pub fn random_map(edit rng: random.Rng, grid: Grid) -> (Puzzle, Slate) {
  var clues = List.filled(grid.size, Clue.blank), slate = List<Shade>()
  for _ in 0..grid.size {
    slate.push(if rng.chance(0.7) { :water } else { :rock })
  }

  for _ in 0..2 {
    cell = rng.below(grid.size)
    clues[cell] = :exit
    slate[cell] = :water
  }

  (Puzzle { grid, clues }, slate)
}
