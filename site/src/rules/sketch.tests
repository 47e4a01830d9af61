import ./notation { write_slate }
import ./samples { puzzle_of, slate_of }

fn ring(saved: Str) -> Sketch {
  cave = Cave.of(puzzle_of("E . .\n. . ^\n. < ^<")) else panic("the ring was refused")
  Sketch(cave, saved: slate_of(saved))
}

fn sweep(edit sketch: Sketch, pencil: Shade, cells: [Int]) {
  stroke = sketch.start_stroke(cells[0], pencil)
  for cell in cells { sketch.apply(stroke, cell) }
}

fn after_stroke(saved: Str, pencil: Shade, cells: [Int]) -> Text {
  var sketch = ring(saved)
  sweep(edit sketch, pencil, cells)
  write_slate(sketch.slate)
}

test "a stroke over unshaded cells leaves the shaded ones and the clues alone" {
  expect after_stroke("~.# ..~ .~~", :water, [1, 2, 5, 4]) == "~~#.~~.~~"
  expect after_stroke("~.. ..~ .~~", :rock, [1, 0, 3]) == "~#.#.~.~~"
}

test "a stroke that starts on its own shade rubs out, even if it goes back over a cell" {
  expect after_stroke("~~# ~~~ .~~", :water, [1, 2, 5, 4, 1]) == "~.#~.~.~~"
}

test "a stroke that starts on the other shade replaces it" {
  expect after_stroke("~## ..~ .~~", :water, [1, 2, 4]) == "~~~..~.~~"
}

test "a stroke from a marker draws onward" {
  expect after_stroke("~~. ..~ .~~", :water, [5, 2, 1]) == "~~~..~.~~"
}

test "a saved slate that doesn't fit is ignored" {
  expect ring(each("", "~~~", "#~~ ~#~ ~~~", "~~~ ~#. ~~~")).is_fresh()
  expect not ring("~#. ..~ .~~").is_fresh()
}

test "a map isn't solved until its rock is shaded too" {
  sketch = ring("~~~ ~.~ ~~~")
  expect not sketch.is_solved() and sketch.unshaded_count() == 1
  expect sketch.with_rest_as_rock().is_solved()
}

fn on_trial(settled: Str) -> Sketch {
  var sketch = ring(settled)
  sketch.suppose()
  sketch
}

test "in a trial, a stroke draws onward from a settled cell, and its first cell is the supposition" {
  var sketch = on_trial("~#. ..~ .~~")
  sweep(edit sketch, :rock, [1, 4, 3])
  expect sketch.slate == slate_of("~#. ##~ .~~") and sketch.supposition() == 4
  expect sketch.cave.puzzle.grid.cells_where(cell => sketch.is_on_trial(cell)) == [3, 4]
}

test "other trial cells can be reshaded or rubbed out, but not the supposition or a settled cell" {
  var sketch = on_trial("~#. ..~ .~~")
  sweep(edit sketch, :rock, [4, 3, 6])
  sweep(edit sketch, :water, [3, 4, 1])
  sweep(edit sketch, :rock, [6, 3, 4, 1])
  expect sketch.slate == slate_of("~#. ~#~ .~~")
}

test "rubbing out an unshaded cell doesn't make it the supposition" {
  var sketch = on_trial("~.. ..~ .~~")
  sketch.shade(1, :unshaded)
  expect sketch == on_trial("~.. ..~ .~~") and not sketch.is_fresh()
}

test "a full slate can't begin a trial" { expect on_trial("~~~ ~~~ ~~~").trial is none }

test "rock that's filled in is on trial, and the map isn't solved until it's kept" {
  var sketch = on_trial("~~~ ~.~ ~~~").with_rest_as_rock()
  expect sketch.supposition() == 4 and sketch.is_complete() and not sketch.is_solved()
  sketch.keep_trial()
  expect sketch.is_solved()
}

type RingCell = Int where 0 <= it < 9

test "a drop gives back the slate that the trial began from" (
  before: List<(RingCell, Shade)>,
  during: List<(RingCell, Shade)>,
) {
  var sketch = ring("")
  for (cell, shade) in before {
    if cell != 4 { sketch.shade(cell, shade) }
  }

  start = sketch
  for (cell, shade) in during {
    sketch.suppose()
    sketch.shade(cell, shade)
  }

  sketch.drop_trial()
  expect sketch == start
}

test "a saved trial that doesn't fit its slate is ignored" {
  (settled, supposition) = each(
    ("~..", some(1)),
    ("#.. ..~ .~~", some(1)),
    ("~.# ..~ .~~", some(1)),
    ("~.. ..~ .~~", none),
    ("~.. ..~ .~~", some(-1)),
    ("~.. ..~ .~~", some(0)),
    ("~.. ..~ .~~", some(2)),
    ("~.. ..~ .~~", some(9)),
  )
  work = Work {
    slate: slate_of("~#. ..~ .~~"),
    trial: Trial { settled: slate_of(settled), supposition },
  }

  expect Sketch.resume(ring("").cave, work) == ring("~#. ..~ .~~")
}
