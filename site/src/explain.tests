import ./rules/cave { Cave }
import ./rules/flaws { simplest_flaw }
import ./rules/hints { find_hint }
import ./rules/samples { puzzle_of, slate_of }

fn told(markers: Str, shades: Str) -> Text {
  (puzzle, slate) = (puzzle_of(markers), slate_of(shades))
  explain_flaw(puzzle, slate, simplest_flaw(puzzle, slate) else panic("there's no flaw"))
}

test "water with no way out" {
  expect told("E . <", "~#~") == "the arrow at C1 points into rock."
  expect told("E . . .", "~#~.") == "the water at C1 is cut off from every exit."
  expect told(". < E", "~~~")
    == "the arrow at B1 leads into a dead end, where the only way out is against an arrow."
}

test "a double arrow's dead end says which way, and whether a swim could come back round" {
  expect told("E >< .", "~~.")
    == "B1's east way leads into a dead end, where the only way out is against an arrow."
  expect told("E >< .\n. . .", "~~. #..")
    == "B1's east way leads into a dead end, where the only way out is against an arrow, or back through B1."
}

test "a circle that forks names each double arrow that a way could pass" {
  markers = "E . . . E\n^v . . . ^v\n. . . . .\n. . ^v . .\n. . E . ."
  expect told(markers, "~###~ ~...~ ..... ..~.. ##~##")
    == "the double arrows at A2, E2 and C4 lead round in a circle: A2's south way has to pass E2 or C4, and E2's south way has to pass A2 or C4, and C4's north way leads back to A2 or E2. Both ways of each have to count, so each would be farther from open air than the next."
}

test "a route that's too long" {
  expect told("E . <2 . <3", "~.~.~")
    == "E1 says 3, but its best route (dotted) takes 4 steps: 2 to the marker at C1, and then its 2."
  expect told("E ><1 . E", "~~.~")
    == "B1 says 1, but the best route by one of its ways (dotted) takes 2 steps."
}

test "a route that takes a double arrow's longer way says why" {
  expect told("E . >< . . E\n. . ^3 . . .", "~.~..~ ..~...")
    == "C2 says 3, but its best route (dotted) takes 4 steps. Both ways from C1 have to tie, so its longer one counts."
}

test "a route that goes round a double arrow says why the way through it is no better" {
  markers = "E . >< . . . .\n. . . . . . E\n. . ^4 . . . ."
  expect told(markers, "~.~.... ##....~ ##~####")
    == "C3 says 4, but its best route (dotted) takes 5 steps. Both ways from C1 have to tie, so its longer one counts."
}

test "each double arrow that seems to offer a better route is named" {
  markers = "E . >< . . . . . E\n. . . . . . . . .\n. >5 . . . . . . E\n. . . . . . . . .\nE . >< . . . . . E"
  expect told(markers, "~.~.....~ ##.###### #~......~ ##.###### ~.~.....~")
    == "B3 says 5, but its best route (dotted) takes 7 steps. Both ways from each of C1 and C5 have to tie, so their longer ones count."
}

test "a swim that beats or ties a double arrow names the way, and says why it's the longer one" {
  markers = "E . >< . . E\n. . . . . .\n. . . E . ."
  expect told(markers, "~.~..~ ##~### ##~~##")
    == "a swim south from C1 (red) reaches open air in 3 steps. The double arrow's east way (dotted) takes at least 3 too, so it isn't strictly better. Both ways from C1 have to tie, so its longer one counts."
  expect told("E . >< . E\n. . E . .", "~.~.~ ##~##")
    == "a swim south from C1 (red) reaches open air in 1 step. That's a shortcut, since the double arrow's east way (dotted) takes at least 2."
}

test "a swim that beats or ties a distance" {
  expect told("E . v6\n. . .", "~~~ ...")
    == "a swim west from C1 (red) reaches open air in 2 steps. That's a shortcut, since the marker says 6."
  expect told("E .\n. <2", "~~ .~")
    == "a swim north from B2 (red) reaches open air in 2 steps. That ties with the marker's 2, but it has no arrow that way."
}

test "a swim that beats or ties a bare arrow" {
  expect told("E > . E", "~~.~")
    == "a swim west from B1 (red) reaches open air in 1 step. That's a shortcut, since the arrow's way (dotted) takes at least 2."
  expect told("E .\n. <", "~~ .~")
    == "a swim north from B2 (red) reaches open air in 2 steps. The arrow's way (dotted) takes at least 2 too, so it isn't strictly better."
  expect told("E >< . E", "~~.~")
    == "a swim west from B1 (red) reaches open air in 1 step. The arrow's other way (dotted) takes at least 2, so they can't tie."
}

test "a dotted route that ends at a number counts that number too" {
  expect told("E > . >3 . . E", "~~.~..~")
    == "a swim west from B1 (red) reaches open air in 1 step. That's a shortcut, since the arrow's way (dotted) takes at least 5."
  expect told("E >< . >3 . . E", "~~.~..~")
    == "a swim west from B1 (red) reaches open air in 1 step. The arrow's other way (dotted) takes at least 5, so they can't tie."
  expect told("E . . > >2 . E", "~~~~~.~")
    == "a swim west from D1 (red) reaches open air in 3 steps. The arrow's way (dotted) takes at least 3 too, so it isn't strictly better."
}

test "a shortcut's dotted route says why it takes a double arrow's longer way" {
  markers = "E . >< . . E\n. . . . . .\n. . ^ . . .\n. . E . . ."
  expect told(markers, "~.~..~ ##.### ##~### ##~###")
    == "a swim south from C3 (red) reaches open air in 1 step. That's a shortcut, since the arrow's way (dotted) takes at least 5. Both ways from C1 have to tie, so its longer one counts."
}

test "a hint about a mistake owns up to what its picture adds and leaves out" {
  cave = Cave.of(puzzle_of("E . .\n. . ^\n. < ^<")) else panic("the ring was refused")
  (puzzle, slate) = (cave.puzzle, slate_of("~.. .~~ .~~"))
  hint = find_hint(cave, slate) else panic("there's no hint")
  expect headline(puzzle, slate, hint) == "B2 must be rock, not water"
  expect explain_hint(puzzle, slate, hint).words
    .ends_with(" This looks ahead to 1 cell in a dashed frame.")

  worse = slate_of("~.# .~~ .~~")
  expect explain_hint(puzzle, worse, find_hint(cave, worse) else panic("there's no hint")).words
    == "Suppose that it's rock. Then the arrow at C2 points into rock. The picture leaves out 1 more mistake."
}
