// Checking what's said of a dotted route, as a player would: by reading the words, and then looking
// on the slate for a shorter route that follows the arrows.
import random
import ./explain { explain_flaw }
import ./rules/chart { chart, plan_for }
import ./rules/dives { dives }
import ./rules/flaws { Flaw, simplest_flaw }
import ./rules/grid { Direction, Grid }
import ./rules/hints { find_hint }
import ./rules/puzzle { Puzzle, Shade }
import ./rules/samples { add_markers, random_map }

const no_route = 9999

// What the words have told the player: where the route starts, and which double arrows are as far
// away as their longer ways.
data Reading { puzzle: Puzzle, slate: List<Shade>, start: Int, ties: List<Int> }

fn Reading.ways_on(self, cell: Int) -> List<Int> {
  Direction.all
    .filter(way => @puzzle.allows(cell, way))
    .filter_map(way => @puzzle.grid.step(cell, way))
}

fn Reading.steps_from(self, cell: Int, steps: [Int]) -> Int {
  if @puzzle.is_exit(cell) { return 0 }
  if @slate[cell] == :rock { return no_route }
  onward = @ways_on(cell).map(next => {
    is_head_on = @puzzle.marker(next) is not none and @ways_on(next).has(cell)
    if is_head_on { no_route } else { 1 + steps[next] }
  })

  best = if @ties.has(cell) { onward.max() } else { onward.min() }
  max(best else no_route, @puzzle.given_distance(cell) else 0)
}

// The steps that each cell seems to be from open air, without going back through the start.
fn Reading.apparent_steps(self) -> List<Int> {
  var steps = List.filled(@slate.size, no_route)
  loop {
    next = List.filled_by(steps.size, cell => if cell == @start {
      no_route
    } else {
      min(@steps_from(cell, steps), no_route)
    })

    if next == steps { return steps }
    steps = next
  }
}

fn check_words(puzzle: Puzzle, slate: [Shade], flaw: Flaw) {
  text = explain_flaw(puzzle, slate, flaw)
  (_, some(claimed)) = text.cut_text("(dotted) takes ") else return
  stated =
    claimed.replace(".", " ").replace(",", " ").words().list().filter_map(word => word.to_int())[0]
  (_, reason) = text.cut_text("Both ways")
  words = (reason else "").replace(",", "").words().list()
  ties = puzzle.grid.cells_where(cell => words.has(puzzle.grid.name(cell)))
  expect ties.all(cell => puzzle.marker(cell)?.tied_way is not none)

  // These words are about just the way that the dotted route takes.
  reading = Reading { puzzle, slate, start: flaw.cell, ties }
  steps = reading.apparent_steps()
  if text.contains("one of its ways") or text.contains("other way") {
    (:too_far(hope) | :shortcut(_, _, hope)) = flaw.fault else panic("there's no dotted route")
    expect 1 + steps[hope.cells[1]] >= stated
  } else {
    expect reading.steps_from(flaw.cell, steps) >= stated
  }

  if puzzle.marker(flaw.cell)?.tied_way is not none { expect not text.contains("arrow's way") }
}

test "no route that follows the arrows seems to beat a hint's dotted one" {
  set_time_limit(120s)
  i = each(0..dives.size + 12)
  cave = if i < dives.size { dives[i].cave() } else { chart(plan_for(:sump), i + 20) }
  var slate = cave.puzzle.fresh_slate()
  while find_hint(cave, slate) is some(hint) {
    check_words(cave.puzzle, hint.supposed(), hint.flaw)
    slate[hint.cell] = hint.shade
  }
}

// The slate is filled in from a true map, and each cell is first tried with each shade.
test "no route that follows the arrows seems to beat a warning's dotted one" (seed: u32) {
  set_time_limit(120s)
  var rng = random.new(seed)
  (bare, map) = random_map(edit rng, Grid(6, 6))
  var puzzle = bare
  add_markers(edit rng, edit puzzle, map)
  var slate = puzzle.fresh_slate(), cells = puzzle.grid.cells_where(it => not puzzle.has_clue(it))
  rng.shuffle(edit cells)
  for cell in cells {
    for shade in [Shade.water, Shade.rock, map[cell]] {
      slate[cell] = shade
      if simplest_flaw(puzzle, slate) is some(flaw) { check_words(puzzle, slate, flaw) }
    }
  }
}
