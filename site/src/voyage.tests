import test_tabs { css, wait }
import ./player { Player, first_dive, first_fresh, open_page }

with test_tabs

fn heading(player: Player) -> Text { player.tab.texts(css(".heading")).join("") }

test "a slate is kept through a reload, and while another dive is open" {
  player = first_dive()
  player.sweep("A1 A2")
  player.tab.reload()
  expect player.slate() == "~~.~. ~.... .~.~. ....~ ~.~.."

  player.tab.click("Dives")
  player.tab.click("Even Split, 5 × 5")
  expect heading(player) == "Dive 3 of 12 Even Split" and player.tab.address() == "/?dive=3"
  expect player.slate() == ".~.~. ~...~ ..~.. ~.... .~.~."
  player.sweep("C2")
  player.tab.back()
  expect player.slate() == "~~.~. ~.... .~.~. ....~ ~.~.."
  expect player.tab.is_disabled("Undo")
}

test "a visit with no dive in its address picks up the last one" {
  player = open_page("/?dive=2")
  player.tab.visit("/")
  expect heading(player) == "Dive 2 of 12 The Long Way"
}

test "a link to no dive says so" {
  player = open_page("/?dive=99")
  expect player.tab.is_visible("That link doesn't lead to a dive.")
  expect heading(player) == "Dive 1 of 12 Daylight Zone"
}

test "the list shows which dives are started, and a wipe doesn't unmap one" {
  player = first_dive()
  player.solve_first_dive()
  player.tab.click("Next dive")
  expect heading(player) == "Dive 2 of 12 The Long Way"
  player.sweep("C1")
  player.tab.back()
  player.tab.click("Wipe")
  player.tab.click("Dives")
  expect player.tab.texts(css(".dive-card small"))[..4]
    == ["Dive 1 · Mapped", "Dive 2 · Started", "Dive 3 · 5 × 5", "Dive 4 · 6 × 6"]
}

test "an uncharted cave is new each time, and its address brings the same one back" {
  player = open_page("/?dive=cavern-1")
  expect heading(player) == "Uncharted cave Cavern 1"
  expect player.slate() == ".....~ ~.~~~. .....~ .~.~.. .....~ ~~...~"

  player.tab.click("Dives")
  player.tab.click("Cavern 6 × 6")
  wait(1s)
  (address, slate) = (player.tab.address(), player.slate())
  expect address.starts_with("/?dive=cavern-") and address != "/?dive=cavern-1"
  friend = open_page(address, browser: "friend")
  expect friend.slate() == slate
}

// chart.tests pins these caves too, but there they aren't charted by the page's JavaScript.
test "a link to a sump or a labyrinth opens the cave that it always has" {
  set_time_limit(120s)
  (code, expected) = each(
    ("sump-1", "......~. ~...~..~ ..~..... ...~.... ~....~.~ ..~..... ~...~.~. .~....~."),
    (
      "labyrinth-1",
      "~.~..~...~ .......... .........~ ....~..... .......~~. ...~.~.... ..~....... ~.....~..~ .......... .~.....~~.",
    ),
  )
  player = open_page("/?dive={code}")
  expect player.slate() == expected
}

test "two tabs share a dive, and neither can undo the other's work" {
  (first, second) = (first_dive(), first_dive())
  first.sweep("A1")
  second.sweep("A2")
  expect first.slate() == "~~.~. ~.... .~.~. ....~ ~.~.."
  expect first.tab.is_disabled("Undo") and second.tab.is_enabled("Undo")
}

test "a hint goes when another tab changes the slate, or another dive is opened" {
  (first, second) = (first_dive(), first_dive())
  first.tab.click("Hint")
  expect first.status().starts_with("C1 must be water")
  second.sweep("C1")
  expect first.status().starts_with("Each arrow points")

  wait(1s)  // Any sooner, and this would be the second half of a double click.
  first.tab.click("Hint")
  expect first.status().contains("must be")
  first.tab.click("Dives")
  first.tab.click("Even Split, 5 × 5")
  expect first.status().starts_with("A single arrow is strictly")
}

test "another tab's work on another dive leaves this one's history alone" {
  (first, second) = (first_dive(), open_page("/?dive=2"))
  first.sweep("A1")
  second.sweep("C1")
  first.tab.click("Undo")
  first.tab.reload()
  second.tab.reload()
  expect first.slate() == first_fresh and second.slate().starts_with(".~~.~")
}

test "a logbook that's been spoiled doesn't stop the game" {
  spoiled = each("[", `{"slates":{"1":"#########################"},"last_opened":"x"}`)
  expect open_page("/", logbook: spoiled).slate() == first_fresh
}

test "the game goes on if nothing can be saved" {
  player = first_dive()
  player.tab.set_storage_full(true)
  player.solve_first_dive()
  expect player.tab.is_visible("Mapped")
}

test "a tab that was frozen doesn't save its old slate over another tab's work" {
  player = first_dive()
  book = `{"slates":{"1":"~~~~~~...~.~.~.....~~.~.."}}`
  player.store_logbook(book, is_heard: false)
  player.right_click("A4")
  player.tab.reload()
  expect player.slate().starts_with("~~~~~ ~...~")
}

test "a tab that was frozen keeps its stroke, if the other tab was on another dive" {
  player = first_dive()
  book = `{"slates":{"2":"~~~.~~......~.~..~...~..."}}`
  player.store_logbook(book, is_heard: false)
  player.sweep("A1")
  expect player.slate() == "~~.~. ..... .~.~. ....~ ~.~.." and player.tab.is_enabled("Undo")
}

test "the list leads back to an uncharted cave that's been started" {
  player = open_page("/?dive=cavern-1")
  player.sweep("A1 C1")
  player.tab.click("Dives")
  player.tab.click("Even Split, 5 × 5")
  player.tab.close()

  later = open_page("/")
  later.tab.click("Dives")
  later.tab.click("Cavern 1")
  wait(1s)
  expect later.slate() == "~~~..~ ~.~~~. .....~ .~.~.. .....~ ~~...~"
}
