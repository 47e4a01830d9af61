import codec
import random
import sha256 { sha256 }
import ./chart { chart, plan_for }
import ./dives { dives }
import ./flaws { simplest_flaw }
import ./notation { write_slate }
import ./samples { puzzle_of, slate_of }

fn ring() -> Cave {
  Cave.of(puzzle_of("E . .\n. . ^\n. < ^<")) else panic("the ring was refused")
}

test "the first hint is the easiest one" {
  hint = find_hint(ring(), slate_of("~.. ..~ .~~")) else panic("there's no hint")
  expect hint.cell == 2 and hint.shade == :water
  expect hint.flaw == Flaw { cell: 5, fault: :blocked(:north) }
}

test "a hint that declares rock has the shortcut that water would make" {
  hint = find_hint(ring(), slate_of("~~~ ~.~ ~~~")) else panic("there's no hint")
  expect hint.cell == 4 and hint.shade == :rock
  expect hint.supposed() == slate_of("~~~ ~~~ ~~~")
  expect hint.flaw.fault is :shortcut(_, swim, hope)
    and swim.cells == [5, 4, 1, 0]
    and hope.cells == [5, 2, 1, 0]
}

test "a mistake comes before any other hint" {
  hint = find_hint(ring(), slate_of("~.. .~~ .~~")) else panic("there's no hint")
  expect hint.cell == 4 and hint.shade == :rock

  // The shortcut needs one cell that the player hasn't shaded, and no other is given away.
  expect hint.basis.count(shade => shade != :unshaded) == 5
}

test "a finished map has no hint" { expect find_hint(ring(), ring().solution) is none }

// Whether the picture of a flaw is of cells that are open on the slate, one step after another.
fn is_drawable(cave: Cave, hint: Hint) -> Bool {
  slate = hint.supposed()
  routes: List<List<Int>> = match hint.flaw.fault {
    :shortcut(_, swim, hope) => [swim.cells, hope.cells]
    :too_far(hope) => [hope.cells]
    else => []
  }

  for cells in routes {
    if cells[0] != hint.flaw.cell or Set.of(cells).size != cells.size { return false }
    if cells.any(cell => slate[cell] == :rock) { return false }
    for i in 1..cells.size {
      if cave.puzzle.grid.gap(cells[i - 1], cells[i]) != 1 { return false }
    }
  }

  true
}

test "hints alone finish a cave from any scribbles, and each one has a picture" {
  set_time_limit(120s)
  seed = each(0..12)
  cave = chart(plan_for(if seed < 10 { :cavern } else { :sump }), seed)
  var rng = random.new(seed), slate = cave.puzzle.fresh_slate()
  for edit shade in slate {
    if shade == :unshaded and rng.below(12) < seed { shade = Shade.all[rng.below(3)] }
  }

  while find_hint(cave, slate) is some(hint) {
    expect is_drawable(cave, hint)
    expect simplest_flaw(cave.puzzle, hint.basis) is none
    mistakes = find_mistakes(cave, slate)
    expect if mistakes.is_empty() { hint.basis == slate } else { mistakes.has(hint.cell) }
    slate[hint.cell] = hint.shade
  }

  expect slate == cave.solution
}

test "a cell that can be deduced at once is argued from the player's own slate" {
  slate = slate_of("~~~ ~.~ ~~~")
  expect hint_about(ring(), slate, 4)?.supposed() == slate_of("~~~ ~~~ ~~~")
}

test "a cell that can't be deduced yet borrows the cells that it needs" {
  cave = dives[0].cave()
  slate = cave.puzzle.fresh_slate()
  hint = hint_about(cave, slate, 0) else panic("there's no answer")
  expect hint.cell == 0 and hint.shade == :water

  // Rock at A1 would shut in B3's west way, once B2 and A4 are known to be rock.
  expect hint.supposed() == slate_of("#~.~. .#... .~.~. #...~ ~.~..")
}

test "every unshaded cell has an answer, with a picture that borrows nothing needless" {
  set_time_limit(120s)
  (seed, has_mistakes) = (each(0..8), each(false, true))
  cave = chart(plan_for(if seed < 6 { :cavern } else { :sump }), seed)
  var rng = random.new(seed), slate = cave.puzzle.fresh_slate()
  for cell, shade in cave.solution {
    if slate[cell] != :unshaded or rng.below(12) >= seed { continue }
    slate[cell] = if has_mistakes and rng.chance(0.3) { other_shade(shade) } else { shade }
  }

  is_right = every cell, shade in slate { shade == :unshaded or shade == cave.solution[cell] }
  for cell, shade in slate {
    answer = hint_about(cave, slate, cell)
    expect (answer is none) == (shade != :unshaded)
    hint = answer else continue
    expect is_drawable(cave, hint) and hint.shade == cave.solution[hint.cell]
    expect if is_right { hint.cell == cell } else { hint == find_hint(cave, slate) }
    for borrowed in hint.borrowed_cells(cave.puzzle.grid, slate) {
      expect hint.basis[borrowed] == cave.solution[borrowed]
      var without = hint.supposed()
      without[borrowed] = :unshaded
      expect simplest_flaw(cave.puzzle, without) is none
    }
  }
}

// A digest of the hints that finish a dive, from a slate with rock in its first `rocks` blanks.
fn fingerprint(dive: Int, rocks: Int) -> Text {
  cave = dives[dive - 1].cave()
  var slate = cave.puzzle.fresh_slate(), lines = List<Text>()
  for cell in cave.puzzle.grid.cells_where(it => slate[it] == :unshaded)[..rocks] {
    slate[cell] = :rock
  }

  while find_hint(cave, slate) is some(hint) {
    lines.push("{hint.cell} {hint.flaw.cell} {hint.flaw.effort()} {write_slate(hint.supposed())}")
    slate[hint.cell] = hint.shade
  }

  codec.hex(sha256(lines.join("\n"))[..8])
}

test "Hint gives the hints that it always has, in the same order" {
  set_time_limit(120s)
  (dive, rocks, expected) = each(
    (1, 0, "dc72d2c334a404b4"),
    (1, 8, "f002a2ffc153e233"),
    (5, 12, "3dbf3093df45181c"),
    (9, 0, "77f90a7a51a2dec5"),
    (9, 16, "9f24b0ce9f986481"),
    (12, 0, "1ab25a5c6b82a0e8"),
  )
  expect fingerprint(dive, rocks) == expected
}
