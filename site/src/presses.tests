// Double clicks and double taps.
import test_tabs { css, role, wait }
import ./player { Player, Pointer, Spot, first_dive, first_fresh, open_page }

with test_tabs

fn middle_of(player: Player, target: Str) -> Spot {
  box = player.tab.bounding_box(target)
  Spot { x: box.x + box.width / 2.0, y: box.y + box.height / 2.0 }
}

fn card(name: Str) -> Text { css(".dive-card", showing: name) }

fn click_twice(player: Player, spot: Spot, by: Pointer) {
  player.click_at(spot, by)
  wait(100ms)
  player.click_at(spot, by)
}

fn open_list(player: Player) {
  player.tab.click("Dives")
  wait(1s)
}

test "a double tap in Dives opens the dive and shades nothing, but a later tap shades" {
  player = open_page("/?dive=1", size: (390, 844), by: :finger)
  open_list(player)
  spot = middle_of(player, card("Even Split"))
  click_twice(player, spot, :finger)
  expect player.slate() == ".~.~. ~...~ ..~.. ~.... .~.~." and player.tab.is_disabled("Undo")
  wait(1s)
  player.click_at(spot, :finger)
  expect player.slate() == ".~.~~ ~...~ ..~.. ~.... .~.~."
}

test "a double click in Dives rubs nothing out" {
  player = open_page("/?dive=2", size: (1280, 800))
  player.sweep("C2")
  player.tab.visit("/?dive=1")
  open_list(player)
  click_twice(player, middle_of(player, card("The Long Way")), :mouse)
  expect player.slate() == ".~..~ ~.~.. ..~.~ ..~.. .~..."
}

test "a double click outside Dives closes it, and shades nothing" {
  player = first_dive()
  (x, _) = player.pixel("A4", across: 0.02)
  spot = player.spot("A4").plus(x - player.pixel("A4").0, 0.0)
  open_list(player)
  click_twice(player, spot, :mouse)
  expect player.tab.count(role(:dialog)) == 0 and player.slate() == first_fresh
}

test "a double click picks a cell for Ask, and leaves its answer to be read" {
  player = first_dive()
  player.tab.click("Ask")
  click_twice(player, player.spot("D2"), :mouse)
  expect player.status().starts_with("D2 must be rock")
  player.tab.click("Close")
  expect player.slate() == first_fresh and player.tab.is_disabled("Undo")
}

test "a double click on Hint leaves the hint to be read, and a later click takes it" {
  player = first_dive()
  player.tab.double_click("Hint")
  expect player.status().starts_with("C1 must be water") and player.tab.is_disabled("Undo")
  wait(1s)
  player.tab.click("Shade it as water")
  expect player.slate() == ".~~~. ..... .~.~. ....~ ~.~.."
}

test "two quick presses of H take a hint, and a double click shades a cell and rubs it out" {
  player = first_dive()
  player.tab.click("Hint")
  for _ in 0..3 { player.tab.press("h") }
  hinted = ".~~~. ..... ~~.~. ....~ ~.~.."
  expect player.slate() == hinted
  click_twice(player, player.spot("E1"), :mouse)
  expect player.slate() == hinted
  player.tab.click("Undo")
  expect player.changed_since(hinted) == "E1"
}

// Each way for a press to open a dive, close a dialog, pick a cell or bring up a hint.
type Opener = card | started | next_dive | close_list | outside_help | pick | hint

// Gets the page ready, and gives the spot to press.
fn ready_for(player: Player, opener: Opener) -> Spot {
  tab = player.tab
  match opener {
    :card => {
      open_list(player)
      middle_of(player, card("Even Split"))
    }
    :started => {
      player.store_logbook(`{"slates":{"cavern-1":"~....~~.~~~......~.~.~.......~~~...~"}}`)
      open_list(player)
      tab.hover("Cavern 1")
      middle_of(player, "Cavern 1")
    }
    :next_dive => {
      tab.set_reduced_motion(true)
      player.solve_first_dive()
      middle_of(player, "Next dive")
    }
    :close_list => {
      open_list(player)
      middle_of(player, "Close")
    }
    :outside_help => {
      // It's opened by a key, and the spot is over whatever is at the page's left.
      tab.press_in("How to play", "enter")
      Spot { x: tab.bounding_box(role(:dialog)).x - 3.0, y: player.spot("A2").y }
    }
    :pick => {
      tab.press("a")
      player.spot("D2")
    }
    :hint => middle_of(player, "Hint")
  }
}

test "after a press that brings something new, more at that spot do nothing for half a second" {
  set_time_limit(240s)
  (width, height, by) = each((1280, 800, Pointer.mouse), (390, 844, Pointer.finger))
  player = open_page("/?dive=1", size: (width, height), by: by)
  spot = ready_for(player, each(Opener.all))
  wait(1s)
  before = player.state(has_readout: false)
  player.click_at(spot, by)
  wait(100ms)
  after = player.state(has_readout: false)
  expect after != before
  for (x, y) in [(0.0, 0.0), (16.0, 16.0), (0.0, -10.0)] {
    player.click_at(spot.plus(x, y), by)
    wait(190ms)
    expect player.state(has_readout: false) == after
  }
}

test "a second press counts if it's over half a second after the first ends, or over 24 pixels off" {
  set_time_limit(120s)
  by = each(Pointer.all)
  (delay, distance, does_count) = each((490ms, 23.0, false), (510ms, 0.0, true), (0ms, 25.0, true))
  player = open_page("/?dive=1", size: (1280, 800), by: by)
  player.tab.press("a")
  spot = player.spot("D2")
  player.press_at(spot, by)
  wait(1s)
  player.let_go(by)
  wait(delay)
  player.click_at(spot.plus(distance, 0.0), by)
  expect player.tab.is_enabled("Undo") == does_count
}

test "a second press that's ignored shades nothing, however long it's held and dragged" {
  by = each(Pointer.all)
  player = open_page("/?dive=1", size: (1280, 800), by: by)
  player.tab.press("a")
  player.click_at(player.spot("D2"), by)
  player.press_at(player.spot("D2"), by)
  wait(1s)
  player.move_to(player.spot("A2"), by)
  player.let_go(by)
  expect player.status().starts_with("D2 must be rock") and player.tab.is_disabled("Undo")
}

test "keys neither start the half second, nor wait for it" {
  player = first_dive()
  player.sweep("E1")
  player.tab.press("h")
  player.sweep("E1")
  expect player.slate() == first_fresh

  player.tab.double_click("Hint")
  player.tab.press("enter")
  expect player.slate() == ".~~~. ..... .~.~. ....~ ~.~.."
}

test "a press on a marker picks nothing, so the next picks the cell beside it at once" {
  player = first_dive()
  player.tab.press("a")
  edge = player.spot("D3").plus(0.0, player.pixel("D3", down: 0.0).1 - player.pixel("D3").1)
  for y in [5.0, -5.0] { player.click_at(edge.plus(0.0, y), :mouse) }
  expect player.status().starts_with("D2 must be rock")
}

test "a double click on whatever else lay over the slate shades nothing" {
  by = each(Pointer.all)
  player = open_page("/?dive=1", size: (390, 420), by: by)
  player.tab.set_storage_full(true)
  player.sweep("A1")
  spot = middle_of(player, "Dismiss")
  click_twice(player, spot, by)
  expect player.changed_since(first_fresh) == "A1"
  wait(1s)
  player.click_at(spot, by)
  expect player.changed_since(first_fresh) != "A1"
}

test "if the slate moves between a double tap's halves, the second shades no other cell" {
  set_time_limit(120s)
  player = open_page("/?dive=12", size: (390, 844), by: :finger)
  fresh = player.slate()
  player.tab.press("a")
  player.tap("B6")
  player.scroll_to_foot()
  spot = player.spot("D11")
  click_twice(player, spot, :finger)
  expect player.spot("D11") != spot and player.changed_since(fresh) == "D11"
}
