// Checking what's said of a dead end or a circle, as a player would: by reading the words, and then
// trying the swims on the slate.
import random
import ./explain { explain_flaw }
import ./rules/chart { chart, plan_for }
import ./rules/dives { dives }
import ./rules/flaws { Flaw, simplest_flaw }
import ./rules/grid { Direction, Grid }
import ./rules/hints { find_hint }
import ./rules/puzzle { Puzzle, Shade }
import ./rules/samples { add_markers, random_map }

// One way out of a marker, and the cells that the words say it has to pass.
data Lead { from: Int, way: Direction, passes: List<Int> = [] }

fn points_at(puzzle: Puzzle, from: Int, to: Int) -> Bool {
  (puzzle.marker(from)?.ways() else []).any(way => puzzle.grid.step(from, way) == to)
}

fn is_against_an_arrow(puzzle: Puzzle, from: Int, to: Int) -> Bool {
  (puzzle.marker(from) is not none and not points_at(puzzle, from, to))
    or points_at(puzzle, to, from)
}

// The cells that a swim can reach without coming back to its marker, or going on from `passes`.
fn swum(puzzle: Puzzle, slate: [Shade], lead: Lead) -> Set<Int> {
  var cells = Set<Int>(), steps = List<(Int, Int)>()
  if puzzle.grid.step(lead.from, lead.way) is some(first) { steps.push((lead.from, first)) }
  while steps.pop() is some((from, to)) {
    if slate[to] == :rock or to == lead.from or is_against_an_arrow(puzzle, from, to) { continue }
    if cells.add(to) and not lead.passes.has(to) {
      steps.extend(puzzle.grid.neighbors(to).map(next => (to, next)))
    }
  }

  cells
}

fn gets_out(puzzle: Puzzle, slate: [Shade], lead: Lead) -> Bool {
  swum(puzzle, slate, lead).any(cell => puzzle.is_exit(cell))
}

fn is_walled_in(puzzle: Puzzle, slate: [Shade], cell: Int) -> Bool {
  bare = Puzzle.with_exits(puzzle.grid, puzzle.exit_cells())
  not Direction.all.any(way => gets_out(bare, slate, Lead { from: cell, way }))
}

// Water that's walled in has no way out at all, and is a contradiction of its own.
fn dead_ends(puzzle: Puzzle, slate: [Shade]) -> List<Lead> {
  puzzle.marker_cells()
    .flat_map(from => (puzzle.marker(from)?.ways() else []).map(way => Lead { from, way }))
    .filter(
      lead => not gets_out(puzzle, slate, lead) and not is_walled_in(puzzle, slate, lead.from)
    )
}

fn cell_named(grid: Grid, word: Str) -> Int? {
  name = word.replace("'s", "").replace(",", "").replace(".", "")
  grid.cells_where(cell => grid.name(cell) == name).first()
}

fn cells_named(grid: Grid, text: Str) -> List<Int> {
  text.words().list().filter_map(word => cell_named(grid, word))
}

// Reads such words as "A4's south way has to pass B4, whose west way leads back to A4".
fn leads_named(grid: Grid, text: Str) -> List<Lead> {
  var leads = List<Lead>(), last_named = -1
  for word in text.words() {
    if Direction.from_name(word) is some(way) { leads.push(Lead { from: last_named, way }) }
    last_named = cell_named(grid, word) else continue
    if not word.ends_with("'s") and edit leads.last() is some(lead) { lead.passes.push(last_named) }
  }

  leads
}

fn check_dead_end(puzzle: Puzzle, slate: [Shade], text: Str) {
  from = cells_named(puzzle.grid, text)[0]
  marker = puzzle.marker(from) else panic("that isn't a marker")
  lead = Lead { from, way: leads_named(puzzle.grid, text).first()?.way else marker.way }
  expect dead_ends(puzzle, slate).has(lead)
  expect leads_named(puzzle.grid, text).size == marker.ways().size - 1

  cells = swum(puzzle, slate, lead)
  expect dead_ends(puzzle, slate).all(other => swum(puzzle, slate, other).size >= cells.size)

  // Coming back in at a double arrow's side, and leaving by its other way, isn't against an arrow.
  can_pass_marker = marker.tied_way is not none
    and cells.any(
      cell => puzzle.grid.gap(cell, from) == 1 and not is_against_an_arrow(puzzle, cell, from)
    )
  expect text.ends_with("the only way out is against an arrow.") == not can_pass_marker
}

fn check_circle(puzzle: Puzzle, slate: [Shade], text: Str) {
  expect dead_ends(puzzle, slate).is_empty() and not text.contains("against an arrow")

  (opening, some(argument)) = text.cut(':') else panic("the circle isn't explained")
  (named, leads) = (cells_named(puzzle.grid, opening), leads_named(puzzle.grid, argument))
  expect named.size >= 2 and leads.map(lead => lead.from).sorted() == named.sorted()
  for lead in leads {
    expect puzzle.marker(lead.from) is some(marker)
      and marker.tied_way is not none
      and marker.points(lead.way)
    expect not gets_out(puzzle, slate, lead)
    expect lead.passes.all(cell => named.has(cell) and swum(puzzle, slate, lead).has(cell))

    // A marker that only leads into the circle isn't part of it.
    var onward = Set.of(lead.passes)
    for _ in leads {
      for other in leads {
        if onward.has(other.from) { onward.extend(other.passes) }
      }
    }

    expect onward.size == named.size
  }
}

fn check_words(puzzle: Puzzle, slate: [Shade], flaw: Flaw) {
  text = explain_flaw(puzzle, slate, flaw)
  if text.contains("dead end") { check_dead_end(puzzle, slate, text) }
  if text.contains("circle") { check_circle(puzzle, slate, text) }
  if text.contains("cut off") {
    expect is_walled_in(puzzle, slate, cells_named(puzzle.grid, text)[0])
  }
}

// Drops rocks on a fresh slate, anywhere but in front of an arrow, and checks each warning.
fn check_rockfall(edit rng: random.Rng, puzzle: Puzzle) {
  var slate = puzzle.fresh_slate()
  var cells = puzzle.grid.cells_where(
    cell => not puzzle.has_clue(cell)
      and not puzzle.grid.neighbors(cell).any(next => points_at(puzzle, next, cell))
  )
  rng.shuffle(edit cells)
  for cell in cells {
    slate[cell] = :rock
    if simplest_flaw(puzzle, slate) is some(flaw) { check_words(puzzle, slate, flaw) }
  }
}

test "what a warning says of a dead end is true, on a dive" (seed: u32) {
  set_time_limit(120s)
  var rng = random.new(seed)
  check_rockfall(edit rng, dives[rng.below(dives.size)].puzzle)
}

test "what a warning says of a dead end is true, among many markers" (seed: u32) {
  set_time_limit(120s)
  var rng = random.new(seed)
  (bare, map) = random_map(edit rng, Grid(6, 6))
  var puzzle = bare
  add_markers(edit rng, edit puzzle, map)
  check_rockfall(edit rng, puzzle)
}

test "what a hint says of a dead end is true" {
  set_time_limit(120s)
  i = each(0..dives.size + 8)
  cave = if i < dives.size { dives[i].cave() } else { chart(plan_for(:cavern), i) }
  var slate = cave.puzzle.fresh_slate()
  while find_hint(cave, slate) is some(hint) {
    check_words(cave.puzzle, hint.supposed(), hint.flaw)
    slate[hint.cell] = hint.shade
  }
}
