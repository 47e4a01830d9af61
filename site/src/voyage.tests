// Which dive an address opens.
import test_tabs { wait }
import ./player { open_page }

with test_tabs

test "a visit with no dive in its address picks up the last one" {
  player = open_page("/?dive=2")
  player.tab.visit("/")
  expect player.heading() == "Dive 2 of 12 The Long Way"
}

test "a link to no dive says so" {
  player = open_page("/?dive=99")
  expect player.tab.is_visible("That link doesn't lead to a dive.")
  expect player.heading() == "Dive 1 of 12 Daylight Zone"
}

test "an uncharted cave is new each time, and its address brings the same one back" {
  player = open_page("/?dive=cavern-1")
  expect player.heading() == "Uncharted cave Cavern 1"
  expect player.slate() == ".....~ ~.~~~. .....~ .~.~.. .....~ ~~...~"

  player.tab.click("Dives")
  player.tab.click("Cavern 6 × 6")
  wait(1s)
  (address, slate) = (player.tab.address(), player.slate())
  expect address.starts_with("/?dive=cavern-") and address != "/?dive=cavern-1"
  friend = open_page(address, browser: "friend")
  expect friend.slate() == slate
}

// chart.tests pins these caves too, but there they aren't charted by the page's JavaScript.
test "a link to a sump or a labyrinth opens the cave that it always has" {
  set_time_limit(120s)
  (code, expected) = each(
    ("sump-1", "......~. ~...~..~ ..~..... ...~.... ~....~.~ ..~..... ~...~.~. .~....~."),
    (
      "labyrinth-1",
      "~.~..~...~ .......... .........~ ....~..... .......~~. ...~.~.... ..~....... ~.....~..~ .......... .~.....~~.",
    ),
  )
  player = open_page("/?dive={code}")
  expect player.slate() == expected
}
