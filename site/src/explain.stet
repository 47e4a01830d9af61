// Contradictions, hints and verdicts, in words that go with their pictures.
import ./rules/argument { Verdict, rule_out }
import ./rules/flaws { Flaw, is_true_of, simplest_flaw }
import ./rules/grid { Direction, Grid }
import ./rules/hints { Hint, find_hint, hint_about }
import ./rules/puzzle { Puzzle, Shade, fits, other_shade }
import ./rules/routes { Route }
import ./rules/sketch { Sketch }
import ./rules/ties { tempting_doubles }
import ./rules/traps { Reach, find_trap }

part proofs/explain

pub fn headline(puzzle: Puzzle, slate: [Shade], hint: Hint) -> Text {
  name = puzzle.grid.name(hint.cell)
  if slate[hint.cell] == :unshaded { return "{name} must be {hint.shade.name}" }
  "{name} must be {hint.shade.name}, not {slate[hint.cell].name}"
}

pub fn explain_hint(puzzle: Puzzle, slate: [Shade], hint: Hint) -> Text {
  reason = explain_flaw(puzzle, hint.supposed(), hint.flaw)
  var text = "Suppose that it's {other_shade(hint.shade).name}. Then {reason}"
  borrowed = hint.borrowed_cells(puzzle.grid, slate).size
  if borrowed > 0 {
    text.add(" This looks ahead to {borrowed.with_noun("cell", "cells")} in a dashed frame.")
  }

  hidden = hint.other_mistakes(puzzle.grid, slate).size
  if hidden > 0 {
    text.add(" The picture leaves out {hidden.with_noun("more mistake", "more mistakes")}.")
  }

  text
}

pub fn explain_verdict(puzzle: Puzzle, settled: [Shade], verdict: Verdict) -> Text {
  match verdict {
    :older_mistake(flaw) => "The mistake is older than the trial. With only the settled cells, {explain_flaw(puzzle, settled, flaw)}"
    :ruled_out(cell, shade) => {
      name = puzzle.grid.name(cell)
      "Supposing {shade.name} led to a contradiction, so {name} is settled as {other_shade(shade).name}."
    }
    :guessed(guesses) => "There's a contradiction, but a guess may be to blame. {name_guesses(puzzle.grid, guesses)}, marked “?”."
    :no_contradiction => "There's no contradiction yet."
  }
}

const most_guesses_named = 3

fn name_guesses(grid: Grid, guesses: [Int]) -> Text {
  if guesses.size == 1 { return "{grid.name(guesses[0])} is a guess" }
  if guesses.size <= most_guesses_named { return "{list_cells(grid, guesses, "and")} are guesses" }
  named = guesses[..most_guesses_named].map(cell => grid.name(cell)).join(", ")
  "{named} and {guesses.size - most_guesses_named} more are guesses"
}

// It begins in lower case, to follow some words of the caller's.
pub fn explain_flaw(puzzle: Puzzle, slate: [Shade], flaw: Flaw) -> Text {
  name = puzzle.grid.name(flaw.cell)
  match flaw.fault {
    :blocked(_) => "the arrow at {name} points into rock."
    :stranded(_) => "the water at {name} is cut off from every exit."
    :trapped(_) => match find_trap(puzzle, slate) {
      :dead_end(reach) => explain_dead_end(puzzle, slate, reach)
      :circle(legs) => explain_circle(puzzle.grid, legs)
    }
    :too_far(hope) => {
      route = if is_double(puzzle, flaw.cell) {
        "the best route by one of its ways"
      } else {
        "its best route"
      }

      given = puzzle.given_distance(flaw.cell) else panic("only a distance can be too far")
      "{name} says {given}, but {route} (dotted) takes {length(puzzle, hope)}.{detour(puzzle, slate, hope)}"
    }
    :shortcut(way, swim, hope) => {
      found = "a swim {way.name} from {name} (red) reaches open air in {length(puzzle, swim)}"
      aside = detour(puzzle, slate, hope, either_way: not puzzle.allows(flaw.cell, way))
      "{found}. {objection(puzzle, flaw.cell, way, swim, hope)}{aside}"
    }
  }
}

fn explain_dead_end(puzzle: Puzzle, slate: [Shade], reach: Reach) -> Text {
  name = puzzle.grid.name(reach.arrow.cell)
  fate = "leads into a dead end, where the only way out is against an arrow"
  if not is_double(puzzle, reach.arrow.cell) { return "the arrow at {name} {fate}." }

  // A swim that comes back in at a double arrow's side could leave by its other way.
  back = if reach.comes_back(puzzle, slate) { ", or back through {name}" } else { "" }
  "{name}'s {reach.arrow.way.name} way {fate}{back}."
}

fn explain_circle(grid: Grid, legs: [Reach]) -> Text {
  doubles = legs.map(leg => leg.arrow.cell)
  var argument = "", passed = List<Int>()
  for i, leg in legs {
    name = grid.name(leg.arrow.cell)
    argument.add(
      if i == 0 {
        "{name}'s"
      } else if passed == [leg.arrow.cell] {
        ", whose"
      } else {
        ", and {name}'s"
      }
    )
    passed = doubles.filter(cell => leg.cells[1..].has(cell))
    verb = if passed.all(cell => doubles[..i].has(cell)) { "leads back to" } else { "has to pass" }
    argument.add(" {leg.arrow.way.name} way {verb} {list_cells(grid, passed, "or")}")
  }

  "the double arrows at {list_cells(grid, doubles, "and")} lead round in a circle: {argument}. Both ways of each have to count, so each would be farther from open air than the next."
}

// Such as "A1, B2 or C3".
fn list_cells(grid: Grid, cells: [Int], conjunction: Str) -> Text {
  var names = cells.map(cell => grid.name(cell))
  last = names.pop() else panic("there's no cell to name")
  if names.is_empty() { last } else { "{names.join(", ")} {conjunction} {last}" }
}

fn objection(puzzle: Puzzle, cell: Int, way: Direction, swim: Route, hope: Route) -> Text {
  is_tie = swim.steps == hope.steps
  if puzzle.given_distance(cell) is some(given) {
    if is_tie {
      return "That ties with the marker's {given}, but it has no arrow that way."
    }

    return "That's a shortcut, since the marker says {given}."
  }

  if puzzle.allows(cell, way) {
    return "The arrow's other way (dotted) takes at least {hope.steps}, so they can't tie."
  }

  beaten = if is_double(puzzle, cell) {
    "double arrow's {first_way(puzzle.grid, hope).name} way"
  } else {
    "arrow's way"
  }

  if is_tie {
    "The {beaten} (dotted) takes at least {hope.steps} too, so it isn't strictly better."
  } else {
    "That's a shortcut, since the {beaten} (dotted) takes at least {hope.steps}."
  }
}

fn first_way(grid: Grid, route: Route) -> Direction {
  grid.direction(route.cells[0], route.cells[1]) else panic("a route skips a cell")
}

// A route would look wrong without a word on why a double arrow's shorter way doesn't beat it.
fn detour(puzzle: Puzzle, slate: [Shade], hope: Route, either_way: Bool = false) -> Text {
  doubles = tempting_doubles(puzzle, slate, hope, either_way)
  if doubles.is_empty() { return "" }
  names = list_cells(puzzle.grid, doubles, "and")
  if doubles.size == 1 {
    return " Both ways from {names} have to tie, so its longer one counts."
  }

  " Both ways from each of {names} have to tie, so their longer ones count."
}

fn length(puzzle: Puzzle, route: Route) -> Text {
  total = route.steps.with_noun("step", "steps")
  drawn = route.cells.size - 1
  if drawn == route.steps { return total }
  "{total}: {drawn} to the marker at {puzzle.grid.name(route.cells[drawn])}, and then its {route.steps - drawn}"
}

fn is_double(puzzle: Puzzle, cell: Int) -> Bool { puzzle.marker(cell)?.tied_way is not none }
