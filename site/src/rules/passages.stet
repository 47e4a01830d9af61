// How a cave's passages join up.
import ./grid { Grid }
import ./puzzle { Puzzle, Shade }
import ./survey { measure }

// A loop is a passage that goes right round some rock, so there's one for each island: a body of
// rock that doesn't reach the slate's edge. A diver can't squeeze between two rocks that touch at a
// corner, so those are one body.
pub fn count_loops(grid: Grid, slate: [Shade]) -> Int {
  var is_seen = List.filled(slate.size, false), islands = 0
  for cell, shade in slate {
    if shade == :water or is_seen[cell] { continue }
    body = gather_rock(grid, slate, cell, edit is_seen)
    if body.all(rock => grid.outward(rock) is none) { islands += 1 }
  }

  islands
}

fn gather_rock(grid: Grid, slate: [Shade], start: Int, edit is_seen: [Bool]) -> List<Int> {
  var body: List<Int> = [start], at = 0
  is_seen[start] = true
  while body.get(at) is some(cell) {
    at += 1
    for down in -1..=1 {
      for across in -1..=1 {
        next = grid.cell_at(grid.column(cell) + across, grid.row(cell) + down) else continue
        if slate[next] == :water or is_seen[next] { continue }
        is_seen[next] = true
        body.push(next)
      }
    }
  }

  body
}

// Whether a diver can swim between any two cells of water without surfacing.
pub fn is_one_system(grid: Grid, slate: [Shade]) -> Bool {
  start = slate.find(:water) else return true
  distances = measure(Puzzle.with_exits(grid, [start]), slate)
  distances.count(distance => distance is not none) == slate.count(shade => shade == :water)
}
