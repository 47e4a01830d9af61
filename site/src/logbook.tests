// What one tab keeps from one visit to the next.
import test_tabs
import ./player { first_dive, first_fresh, open_page }

with test_tabs

test "a slate is kept through a reload, and while another dive is open" {
  player = first_dive()
  player.sweep("A1 A2")
  player.tab.reload()
  expect player.slate() == "~~.~. ~.... .~.~. ....~ ~.~.."

  player.tab.click("Dives")
  player.tab.click("Even Split, 5 × 5")
  expect player.heading() == "Dive 3 of 12 Even Split" and player.tab.address() == "/?dive=3"
  expect player.slate() == ".~.~. ~...~ ..~.. ~.... .~.~."
  player.sweep("C2")
  player.tab.back()
  expect player.slate() == "~~.~. ~.... .~.~. ....~ ~.~.."
  expect player.tab.is_disabled("Undo")
}

test "a logbook that's been spoiled doesn't stop the game" {
  spoiled = each("[", `{"slates":{"1":"#########################"},"last_opened":"x"}`)
  expect open_page("/", logbook: spoiled).slate() == first_fresh
}

test "a logbook with a trial and a wrong second go opens as it always has" {
  player = open_page(
    "/",
    logbook: `{"slates":{"1":"#~~~.......~.~.....~~.~../.~~~.......~.~.....~~.~../0","cavern-1":"~~~~~~~~~~~~~~~~~~~~~~~~~~~~~~~~~~~~"},"mapped":["cavern-1"],"last_opened":"1","wrong":{"cavern-1":"~~~~~~~~~~~~~~~~~~~~~~~~~~~~~~~~~~~~"}}`,
  )
  expect player.heading() == "Dive 1 of 12 Daylight Zone"
  expect player.status().starts_with("Supposing that A1 is rock")
  expect player.slate() == "#~~~. ..... .~.~. ....~ ~.~.." and player.loose_cells() == "A1"
  expect player.cards()[0] == "Dive 1 · Started" and player.started_caves() == ["Cavern 1"]
}
