import ./samples { puzzle_of, slate_of }

// A ring of water round one rock, with an exit at the top left.
fn ring_is_solution(top_right: Str, bottom_right: Str) -> Bool {
  puzzle = puzzle_of("E . {top_right}\n. . .\n. . {bottom_right}")
  is_solution(puzzle, slate_of("~~~ ~#~ ~~~"))
}

test "an arrow has to point along the shortest swim" {
  expect ring_is_solution("<", ".")
  expect not ring_is_solution(each("v", "^", ">"), ".")
}

test "a distance has to be exact" {
  expect ring_is_solution("<2", "^<4")
  expect not ring_is_solution(each("<1", "<3"), "^<4")
}

test "a single arrow is false where two ways tie, and a double one where they don't" {
  expect ring_is_solution(".", "^<")
  expect not ring_is_solution(".", each("^", "<"))
  expect not ring_is_solution("v<", ".")
}

test "a double arrow is false where three ways tie" {
  puzzle = puzzle_of(". E .\nE >< E")
  expect not is_solution(puzzle, slate_of("#~# ~~~"))
  expect is_solution(puzzle_of(". . .\nE >< E"), slate_of("### ~~~"))
}

test "an arrow may lead away from the exit" {
  expect is_solution(puzzle_of("E . v6\n. . .\n. . ."), slate_of("~#~ ~#~ ~~~"))
}

test "all water has to reach an exit, every cell has to be shaded, and a clue can't be rock" {
  puzzle = puzzle_of("E < . .")
  expect is_solution(puzzle, slate_of("~~##"))
  expect not is_solution(puzzle, slate_of(each("~~#~", "~~#.", "~###", "####", "~~#")))
}
