// What one tab keeps from one visit to the next.
import test_tabs
import ./player { first_dive, first_fresh, open_page }

with test_tabs

test "a slate is kept through a reload, and while another dive is open" {
  player = first_dive()
  player.sweep("A1 A2")
  player.tab.reload()
  expect player.slate() == "~~.~. ~.... .~.~. ....~ ~.~.."

  player.tab.click("Dives")
  player.tab.click("Even Split, 5 × 5")
  expect player.heading() == "Dive 3 of 12 Even Split" and player.tab.address() == "/?dive=3"
  expect player.slate() == ".~.~. ~...~ ..~.. ~.... .~.~."
  player.sweep("C2")
  player.tab.back()
  expect player.slate() == "~~.~. ~.... .~.~. ....~ ~.~.."
  expect player.tab.is_disabled("Undo")
}

test "a logbook that's been spoiled doesn't stop the game" {
  spoiled = each("[", `{"slates":{"1":"#########################"},"last_opened":"x"}`)
  expect open_page("/", logbook: spoiled).slate() == first_fresh
}
