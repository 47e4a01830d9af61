import ./notation { write_slate }
import ./samples { puzzle_of, slate_of }

fn ring(saved: Str) -> Sketch {
  cave = Cave.of(puzzle_of("E . .\n. . ^\n. < ^<")) else panic("the ring was refused")
  Sketch(cave, saved: slate_of(saved))
}

fn after_stroke(saved: Str, pencil: Shade, cells: [Int]) -> Text {
  var sketch = ring(saved)
  stroke = sketch.start_stroke(cells[0], pencil)
  for cell in cells { sketch.apply(stroke, cell) }
  write_slate(sketch.slate)
}

test "a stroke over unshaded cells leaves the shaded ones and the clues alone" {
  expect after_stroke("~.# ..~ .~~", :water, [1, 2, 5, 4]) == "~~#.~~.~~"
  expect after_stroke("~.. ..~ .~~", :rock, [1, 0, 3]) == "~#.#.~.~~"
}

test "a stroke that starts on its own shade rubs out, even if it goes back over a cell" {
  expect after_stroke("~~# ~~~ .~~", :water, [1, 2, 5, 4, 1]) == "~.#~.~.~~"
}

test "a stroke that starts on the other shade replaces it" {
  expect after_stroke("~## ..~ .~~", :water, [1, 2, 4]) == "~~~..~.~~"
}

test "a stroke from a marker draws onward" {
  expect after_stroke("~~. ..~ .~~", :water, [5, 2, 1]) == "~~~..~.~~"
}

test "a saved slate that doesn't fit is ignored" {
  expect ring(each("", "~~~", "#~~ ~#~ ~~~", "~~~ ~#. ~~~")).is_fresh()
  expect not ring("~#. ..~ .~~").is_fresh()
}

test "a map isn't solved until its rock is shaded too" {
  sketch = ring("~~~ ~.~ ~~~")
  expect not sketch.is_solved() and sketch.unshaded_count() == 1
  expect sketch.with_rest_as_rock().is_solved()
}
