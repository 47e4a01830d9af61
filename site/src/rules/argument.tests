import random
import ./dives { dives }
import ./hints { find_mistakes }

// Shades such cells as "A1~ B2#", in that order.
fn shade_named(edit sketch: Sketch, cells: Str) {
  grid = sketch.cave.puzzle.grid
  for word in cells.words() {
    cell = grid.cells_where(it => grid.name(it) == word[..word.size - 1])[0]
    sketch.shade(cell, if word.ends_with("~") { :water } else { :rock })
  }
}

fn answer(dive: Int, settled: Str, tried: Str) -> Text {
  var sketch = Sketch(dives[dive - 1].cave())
  shade_named(edit sketch, settled)
  sketch.suppose()
  shade_named(edit sketch, tried)
  grid = sketch.cave.puzzle.grid
  match rule_out(edit sketch) else return "none" {
    :older_mistake(flaw) => "older at {grid.name(flaw.cell)}"
    :ruled_out(cell, shade) => "{grid.name(cell)} isn't {shade.name}"
    :guessed(guesses) => "guessed {guesses.map(cell => grid.name(cell)).join(" ")}"
    :no_contradiction => "not yet"
  }
}

test "there's no answer without a supposition" { expect answer(1, "D2~", "") == "none" }

test "a cell that she hasn't shaded is never filled in for her" {
  expect answer(1, "", "C4~") == "not yet"
  expect answer(1, "", "C4~ C3~") == "C4 isn't water"
}

test "a cell that follows isn't a guess" { expect answer(1, "", "A1~ C1~ D2~") == "guessed D2" }

test "a cell may follow from one that was shaded after it" {
  expect answer(2, "", "D4~ E4~ D1~") == "guessed D1 E4"
  expect answer(2, "", each("D4~ D1~ E4~ D3#", "D4~ D3# E4~")) == "D4 isn't water"
}

test "an older mistake comes first, even if the supposition has a contradiction of its own" {
  expect answer(1, "D2~", each("A1~", "C1#")) == "older at D3"
}

// Takes one guess at a time from the far end, and starts again whenever one follows.
fn slow_verdict(puzzle: Puzzle, settled: [Shade], slate: [Shade], supposed: Int) -> Verdict {
  if simplest_flaw(puzzle, settled) is some(flaw) { return :older_mistake(flaw) }
  var guesses = puzzle.grid.cells_where(cell => cell != supposed and slate[cell] != settled[cell])
  loop {
    argued = List.filled_by(slate.size, cell => if guesses.has(cell) {
      Shade.unshaded
    } else {
      slate[cell]
    })

    if simplest_flaw(puzzle, argued) is not none { return :ruled_out(supposed, slate[supposed]) }
    found = guesses.last_where(cell => {
      var other = copy argued
      other[cell] = if slate[cell] == :water { :rock } else { :water }
      simplest_flaw(puzzle, other) is not none
    }) else break

    guesses.retain(cell => cell != found)
  }

  if simplest_flaw(puzzle, slate) is none { :no_contradiction } else { :guessed(guesses) }
}

// Shades some cells in a random order, each of them wrongly with the given chance.
fn scribble(edit rng: random.Rng, edit sketch: Sketch, count: Int, slip: F64) {
  for _ in 0..count {
    cell = rng.below(sketch.slate.size)
    right = sketch.cave.solution[cell]
    sketch.shade(cell, if rng.chance(slip) { other_shade(right) } else { right })
  }
}

test "random trials get the slow model's answers, of all four kinds, and spoil no right slate" {
  set_time_limit(120s)
  dive = each(0..7)
  cave = dives[dive].cave()
  var rng = random.new(dive), kinds = Set<Int>()
  for _ in 0..100 {
    var sketch = Sketch(cave)
    scribble(edit rng, edit sketch, rng.below(12), 0.05)
    settled = sketch.slate
    sketch.suppose()
    while sketch.supposition() is none { scribble(edit rng, edit sketch, 1, 0.5) }
    scribble(edit rng, edit sketch, rng.below(30), 0.15)
    expected = slow_verdict(
      cave.puzzle,
      settled,
      sketch.slate,
      sketch.supposition() else panic("there's none"),
    )
    expect rule_out(edit sketch) == expected
    expect find_mistakes(cave, sketch.settled()).is_empty()
      == find_mistakes(cave, settled).is_empty()
    kinds.add(match expected {
      :older_mistake(_) => 1
      :ruled_out(_, _) => 2
      :guessed(_) => 3
      :no_contradiction => 4
    })
  }

  expect kinds.size == 4
}
