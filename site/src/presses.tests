// Double clicks and double taps.
import test_tabs { css, open_blank_tab, role, wait }
import ./player { Player, Pointer, Spot, first_dive, first_fresh }

with test_tabs

fn open_at(width: Int, height: Int, by: Pointer, address: Str = "/?dive=1") -> Player {
  tab = open_blank_tab()
  if by == :finger { tab.add_touch_screen() }
  tab.resize(width, height)
  tab.visit(address)
  Player { tab }
}

fn middle_of(player: Player, target: Str) -> Spot {
  box = player.tab.bounding_box(target)
  Spot { x: box.x + box.width / 2.0, y: box.y + box.height / 2.0 }
}

fn card(name: Str) -> Text { css(".dive-card", showing: name) }

fn click_twice(player: Player, spot: Spot, by: Pointer) {
  player.click_at(spot, by)
  wait(100ms)
  player.click_at(spot, by)
}

fn open_list(player: Player) {
  player.tab.click("Dives")
  wait(1s)
}

test "a double tap in Dives opens the dive and shades nothing, but a later tap shades" {
  player = open_at(390, 844, :finger)
  open_list(player)
  spot = middle_of(player, card("Even Split"))
  click_twice(player, spot, :finger)
  expect player.slate() == ".~.~. ~...~ ..~.. ~.... .~.~." and player.tab.is_disabled("Undo")
  wait(1s)
  player.click_at(spot, :finger)
  expect player.slate() == ".~.~~ ~...~ ..~.. ~.... .~.~."
}

test "a double click in Dives rubs nothing out" {
  player = open_at(1280, 800, :mouse, address: "/?dive=2")
  player.sweep("C2")
  player.tab.visit("/?dive=1")
  open_list(player)
  click_twice(player, middle_of(player, card("The Long Way")), :mouse)
  expect player.slate() == ".~..~ ~.~.. ..~.~ ..~.. .~..."
}

test "a double click outside Dives closes it, and shades nothing" {
  player = first_dive()
  (x, _) = player.pixel("A4", across: 0.02)
  spot = player.spot("A4").plus(x - player.pixel("A4").0, 0.0)
  open_list(player)
  click_twice(player, spot, :mouse)
  expect player.tab.count(role(:dialog)) == 0 and player.slate() == first_fresh
}

test "a double click picks a cell for Ask, and leaves its answer to be read" {
  player = first_dive()
  player.tab.click("Ask")
  click_twice(player, player.spot("D2"), :mouse)
  expect player.status().starts_with("D2 must be rock")
  player.tab.click("Close")
  expect player.slate() == first_fresh and player.tab.is_disabled("Undo")
}

test "a double click on Hint leaves the hint to be read, and a later click takes it" {
  player = first_dive()
  player.tab.double_click("Hint")
  expect player.status().starts_with("C1 must be water") and player.tab.is_disabled("Undo")
  wait(1s)
  player.tab.click("Shade it as water")
  expect player.slate() == ".~~~. ..... .~.~. ....~ ~.~.."
}

test "two quick presses of H take a hint, and a double click shades a cell and rubs it out" {
  player = first_dive()
  player.tab.click("Hint")
  for _ in 0..3 { player.tab.press("h") }
  hinted = ".~~~. ..... ~~.~. ....~ ~.~.."
  expect player.slate() == hinted
  click_twice(player, player.spot("E1"), :mouse)
  expect player.slate() == hinted
  player.tab.click("Undo")
  expect player.changed_since(hinted) == "E1"
}
