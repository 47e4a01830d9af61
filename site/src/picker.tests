// What "Dives" lists, and what it says of each dive.
import json
import test_tabs { css, wait }
import ./player { first_dive, first_fresh, open_page }
import ./rules/book { Book }
import ./two_tabs { first_theirs }

with test_tabs

test "the list shows which dives are started, and a wipe doesn't unmap one" {
  player = first_dive()
  player.solve_first_dive()
  player.tab.click("Next dive")
  expect player.heading() == "Dive 2 of 12 The Long Way"
  player.sweep("C1")
  player.tab.back()
  player.tab.click("Wipe")
  player.tab.click("Dives")
  expect player.tab.texts(css(".dive-card small"))[..4]
    == ["Dive 1 · Mapped", "Dive 2 · Started", "Dive 3 · 5 × 5", "Dive 4 · 6 × 6"]
}

test "the list leads back to an uncharted cave that's been started" {
  player = open_page("/?dive=cavern-1")
  player.sweep("A1 C1")
  player.tab.click("Dives")
  player.tab.click("Even Split, 5 × 5")
  player.tab.close()

  later = open_page("/")
  later.tab.click("Dives")
  later.tab.click("Cavern 1")
  wait(1s)
  expect later.slate() == "~~~..~ ~.~~~. .....~ .~.~.. .....~ ~~...~"
}

// There's a slate that's part shaded, one that's full but wrong, one that's mapped, and one that's
// mapped and has been started again. second_go.tests has those that are then full but wrong.
test "the list has every cave with unfinished work, and no other" {
  set_time_limit(120s)
  grade = each(Grade.all)
  var saved = Book {}, expected = List<Text>()
  for seed, (is_full, was_mapped) in [(false, false), (true, false), (true, true), (false, true)] {
    id = DiveId.uncharted(grade, u32(seed))
    last = if is_full { "#" } else { "." }
    saved.slates[id.code()] = "~".repeat(plan_for(grade).grid.size - 1) + last
    if was_mapped { saved.mapped.push(id.code()) }
    if not (is_full and was_mapped) { expected.push(id.title()) }
  }

  // A listed dive has its card, and a code may be from another version of the page.
  saved.slates["1"] = first_theirs
  saved.slates["abyss-7"] = "~."
  tab = open_page("/", logbook: json.encode(saved)).tab
  tab.click("Dives")
  expect tab.texts(css(".dive-card small"))[0] == "Dive 1 · Started"
  expect tab.texts(css(".unfinished button")) == expected
}

test "trial cells are a start, even on a cave that was mapped, but an empty trial isn't" {
  (fresh, full) = (".".repeat(36), "~".repeat(36))
  var saved = Book { mapped: ["cavern-3"] }
  saved.slates["1"] = "~~.~. ..... .~.~. ....~ ~.~../{first_fresh}/0"
  saved.slates["2"] = "/.~..~ ~.... ..~.~ ..~.. .~..."
  saved.slates["cavern-1"] = "~{fresh[1..]}/{fresh}/0"
  saved.slates["cavern-2"] = "/{fresh}"
  saved.slates["cavern-3"] = "{full}/{fresh}/0"
  tab = open_page("/", logbook: json.encode(saved)).tab
  tab.click("Dives")
  expect tab.texts(css(".dive-card small"))[..2] == ["Dive 1 · Started", "Dive 2 · 5 × 5"]
  expect tab.texts(css(".unfinished button")) == ["Cavern 1", "Cavern 3"]
}
