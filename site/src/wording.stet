// What the page says about cells, trials and finished caves.
import ./rules/cave { Cave }
import ./rules/passages { count_loops }
import ./rules/puzzle { Marker, Puzzle, Shade }
import ./rules/sketch { Sketch }
import ./rules/survey { measure }

fn steps(count: Int) -> Text { count.with_noun("step", "steps") }

// Such as "C4: water. So far it's 5 steps from open air."
pub fn describe_cell(
  puzzle: Puzzle,
  slate: [Shade],
  cell: Int,
  counts_steps: Bool,
  is_on_trial: Bool = false,
) -> Text {
  name = puzzle.grid.name(cell)
  if puzzle.is_exit(cell) { return "{name}: an exit." }

  kind: Text = puzzle.marker(cell).map(describe_marker) else slate[cell].name
  what = if is_on_trial { "{kind}, on trial" } else { kind }
  if slate[cell] != :water or not counts_steps { return "{name}: {what}." }

  progress = match measure(puzzle, slate)[cell] {
    some(distance) if not slate.has(:unshaded) => "It's {steps(distance)} from open air."
    some(distance) => "So far it's {steps(distance)} from open air."
    none => "It isn't joined to an exit yet."
  }

  "{name}: {what}. {progress}"
}

fn describe_marker(marker: Marker) -> Text {
  kind = if marker.tied_way is none { "an arrow" } else { "a double arrow" }
  ways = marker.ways().map(way => way.name).join(" and ")
  if marker.distance is some(distance) {
    "{kind} {ways} that says {distance}"
  } else {
    "{kind} {ways}"
  }
}

// It's none if there's no trial.
pub fn describe_trial(sketch: Sketch) -> Text? {
  trial = try sketch.trial
  cell = trial.supposition else return "What if…"
  "Supposing that {sketch.cave.puzzle.grid.name(cell)} is {sketch.slate[cell].name}"
}

pub fn describe_cave(cave: Cave) -> Text {
  puzzle = cave.puzzle
  farthest = measure(puzzle, cave.solution).filter_map(distance => distance).max() else 0
  loops = count_loops(puzzle.grid, cave.solution).with_noun("loop", "loops")
  "All {puzzle.marker_cells().size} markers are true. The cave has {loops}, and its farthest water is {steps(farthest)} from open air."
}
