// Contradictions, hints and verdicts, in words that go with their pictures.
//
// Words could panic if their flaw weren't true of their slate. So the page gets each of these three
// together with its words, from a function that's proved not to, and no other file can build one.
import ./rules/argument { Verdict, rule_out }
import ./rules/flaws { Flaw, is_true_of, simplest_flaw }
import ./rules/grid { Direction, Grid }
import ./rules/hints { Hint, find_hint, hint_about }
import ./rules/puzzle { Puzzle, Shade, fits, other_shade }
import ./rules/routes { Route }
import ./rules/sketch { Sketch }
import ./rules/ties { tempting_doubles }
import ./rules/traps { Reach, find_trap }

pub type Warning { pub readonly flaw: Flaw, pub readonly words: Text }

pub type ExplainedHint {
  pub readonly hint: Hint,
  pub readonly headline: Text,
  pub readonly words: Text,
}

// An answer from "Rule it out".
pub type Ruling { pub readonly verdict: Verdict, pub readonly words: Text }

pub fn Warning.find(sketch: Sketch) -> Warning? {
  claim result?.flaw == simplest_flaw(sketch.cave.puzzle, sketch.slate)
  claim never panics
  claim terminates

  (puzzle, slate) = (sketch.cave.puzzle, sketch.slate)
  flaw = try simplest_flaw(puzzle, slate)
  Warning { flaw, words: "As the slate stands, {explain_flaw(puzzle, slate, flaw)}" }
}

pub fn ExplainedHint.find(sketch: Sketch) -> ExplainedHint? {
  claim result?.hint == find_hint(sketch.cave, sketch.slate)
  claim never panics
  claim terminates

  explain_hint(sketch.cave.puzzle, sketch.slate, try find_hint(sketch.cave, sketch.slate))
}

pub fn ExplainedHint.about(sketch: Sketch, cell: Int) -> ExplainedHint? {
  require sketch.cave.puzzle.grid.has(cell)
  claim result?.hint == hint_about(sketch.cave, sketch.slate, cell)
  claim never panics
  claim terminates

  explain_hint(sketch.cave.puzzle, sketch.slate, try hint_about(sketch.cave, sketch.slate, cell))
}

// It changes the sketch as `rule_out` does.
pub fn Ruling.make(edit sketch: Sketch) -> Ruling? {
  claim never panics
  claim terminates

  verdict = try rule_out(edit sketch)
  Ruling { verdict, words: explain_verdict(sketch.cave.puzzle, sketch.settled(), verdict) }
}

fn headline(puzzle: Puzzle, slate: [Shade], hint: Hint) -> Text {
  name = puzzle.grid.name(hint.cell)
  if slate[hint.cell] == :unshaded { return "{name} must be {hint.shade.name}" }
  "{name} must be {hint.shade.name}, not {slate[hint.cell].name}"
}

fn explain_hint(puzzle: Puzzle, slate: [Shade], hint: Hint) -> ExplainedHint {
  proved require slate.size == puzzle.grid.size
    and hint.basis.size == slate.size
    and puzzle.grid.has(hint.cell)
  proved require fits(puzzle, hint.supposed()) and is_true_of(puzzle, hint.supposed(), hint.flaw)
  claim result.hint == hint
  claim never panics

  reason = explain_flaw(puzzle, hint.supposed(), hint.flaw)
  var words = "Suppose that it's {other_shade(hint.shade).name}. Then {reason}"
  borrowed = hint.borrowed_cells(puzzle.grid, slate).size
  if borrowed > 0 {
    words.add(" This looks ahead to {borrowed.with_noun("cell", "cells")} in a dashed frame.")
  }

  hidden = hint.other_mistakes(puzzle.grid, slate).size
  if hidden > 0 {
    words.add(" The picture leaves out {hidden.with_noun("more mistake", "more mistakes")}.")
  }

  ExplainedHint { hint, headline: headline(puzzle, slate, hint), words }
}

fn explain_verdict(puzzle: Puzzle, settled: [Shade], verdict: Verdict) -> Text {
  proved require fits(puzzle, settled)
  proved require match verdict {
    :older_mistake(flaw) => is_true_of(puzzle, settled, flaw)
    :ruled_out(cell, _) => puzzle.grid.has(cell)
    :guessed(guesses) => guesses.size > 0 and guesses.all(cell => puzzle.grid.has(cell))
    :no_contradiction => true
  }

  claim never panics

  match verdict {
    :older_mistake(flaw) => "The mistake is older than the trial. With only the settled cells, {explain_flaw(puzzle, settled, flaw)}"
    :ruled_out(cell, shade) => {
      name = puzzle.grid.name(cell)
      "Supposing {shade.name} led to a contradiction, so {name} is settled as {other_shade(shade).name}."
    }
    :guessed(guesses) => "There's a contradiction, but a guess may be to blame. {name_guesses(puzzle.grid, guesses)}, marked “?”."
    :no_contradiction => "There's no contradiction yet."
  }
}

const most_guesses_named = 3

fn name_guesses(grid: Grid, guesses: [Int]) -> Text {
  if guesses.size == 1 { return "{grid.name(guesses[0])} is a guess" }
  if guesses.size <= most_guesses_named { return "{list_cells(grid, guesses, "and")} are guesses" }
  named = guesses[..most_guesses_named].map(cell => grid.name(cell)).join(", ")
  "{named} and {guesses.size - most_guesses_named} more are guesses"
}

// It begins in lower case, to follow some words of the caller's.
pub fn explain_flaw(puzzle: Puzzle, slate: [Shade], flaw: Flaw) -> Text {
  proved require fits(puzzle, slate) and is_true_of(puzzle, slate, flaw)
  claim never panics

  name = puzzle.grid.name(flaw.cell)
  match flaw.fault {
    :blocked(_) => "the arrow at {name} points into rock."
    :stranded(_) => "the water at {name} is cut off from every exit."
    :trapped(_) => match find_trap(puzzle, slate) {
      :dead_end(reach) => explain_dead_end(puzzle, slate, reach)
      :circle(legs) => explain_circle(puzzle.grid, legs)
    }
    :too_far(hope) => {
      route = if is_double(puzzle, flaw.cell) {
        "the best route by one of its ways"
      } else {
        "its best route"
      }

      given = puzzle.given_distance(flaw.cell) else panic("only a distance can be too far")
      "{name} says {given}, but {route} (dotted) takes {length(puzzle, hope)}.{detour(puzzle, slate, hope)}"
    }
    :shortcut(way, swim, hope) => {
      found = "a swim {way.name} from {name} (red) reaches open air in {length(puzzle, swim)}"
      aside = detour(puzzle, slate, hope, either_way: not puzzle.allows(flaw.cell, way))
      "{found}. {objection(puzzle, flaw.cell, way, swim, hope)}{aside}"
    }
  }
}

fn explain_dead_end(puzzle: Puzzle, slate: [Shade], reach: Reach) -> Text {
  name = puzzle.grid.name(reach.arrow.cell)
  fate = "leads into a dead end, where the only way out is against an arrow"
  if not is_double(puzzle, reach.arrow.cell) { return "the arrow at {name} {fate}." }

  // A swim that comes back in at a double arrow's side could leave by its other way.
  back = if reach.comes_back(puzzle, slate) { ", or back through {name}" } else { "" }
  "{name}'s {reach.arrow.way.name} way {fate}{back}."
}

fn explain_circle(grid: Grid, legs: [Reach]) -> Text {
  doubles = legs.map(leg => leg.arrow.cell)
  var argument = "", passed = List<Int>()
  for i, leg in legs {
    name = grid.name(leg.arrow.cell)
    argument.add(
      if i == 0 {
        "{name}'s"
      } else if passed == [leg.arrow.cell] {
        ", whose"
      } else {
        ", and {name}'s"
      }
    )
    passed = doubles.filter(cell => leg.cells[1..].has(cell))
    verb = if passed.all(cell => doubles[..i].has(cell)) { "leads back to" } else { "has to pass" }
    argument.add(" {leg.arrow.way.name} way {verb} {list_cells(grid, passed, "or")}")
  }

  "the double arrows at {list_cells(grid, doubles, "and")} lead round in a circle: {argument}. Both ways of each have to count, so each would be farther from open air than the next."
}

// Such as "A1, B2 or C3".
fn list_cells(grid: Grid, cells: [Int], conjunction: Str) -> Text {
  var names = cells.map(cell => grid.name(cell))
  last = names.pop() else panic("there's no cell to name")
  if names.is_empty() { last } else { "{names.join(", ")} {conjunction} {last}" }
}

fn objection(puzzle: Puzzle, cell: Int, way: Direction, swim: Route, hope: Route) -> Text {
  is_tie = swim.steps == hope.steps
  if puzzle.given_distance(cell) is some(given) {
    if is_tie {
      return "That ties with the marker's {given}, but it has no arrow that way."
    }

    return "That's a shortcut, since the marker says {given}."
  }

  if puzzle.allows(cell, way) {
    return "The arrow's other way (dotted) takes at least {hope.steps}, so they can't tie."
  }

  beaten = if is_double(puzzle, cell) {
    "double arrow's {first_way(puzzle.grid, hope).name} way"
  } else {
    "arrow's way"
  }

  if is_tie {
    "The {beaten} (dotted) takes at least {hope.steps} too, so it isn't strictly better."
  } else {
    "That's a shortcut, since the {beaten} (dotted) takes at least {hope.steps}."
  }
}

fn first_way(grid: Grid, route: Route) -> Direction {
  grid.direction(route.cells[0], route.cells[1]) else panic("a route skips a cell")
}

// A route would look wrong without a word on why a double arrow's shorter way doesn't beat it.
fn detour(puzzle: Puzzle, slate: [Shade], hope: Route, either_way: Bool = false) -> Text {
  doubles = tempting_doubles(puzzle, slate, hope, either_way)
  if doubles.is_empty() { return "" }
  names = list_cells(puzzle.grid, doubles, "and")
  if doubles.size == 1 {
    return " Both ways from {names} have to tie, so its longer one counts."
  }

  " Both ways from each of {names} have to tie, so their longer ones count."
}

fn length(puzzle: Puzzle, route: Route) -> Text {
  total = route.steps.with_noun("step", "steps")
  drawn = route.cells.size - 1
  if drawn == route.steps { return total }
  "{total}: {drawn} to the marker at {puzzle.grid.name(route.cells[drawn])}, and then its {route.steps - drawn}"
}

fn is_double(puzzle: Puzzle, cell: Int) -> Bool { puzzle.marker(cell)?.tied_way is not none }
