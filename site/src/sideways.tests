// Playing in a window that's wider than it's tall.
import test_tabs { BoundingBox, css, open_blank_tab }
import ./player { Player, board, first_fresh }

with test_tabs

type Screen = (Int, Int)

const phones: List<Screen> = [(568, 320), (667, 375), (740, 360), (844, 390)]

fn open_at(size: Screen, dive: Int, side: Int = 5) -> Player {
  tab = open_blank_tab()
  tab.resize(size.0, size.1)
  tab.visit("/?dive={dive}")
  Player { tab, side }
}

fn window_of(size: Screen) -> BoundingBox {
  BoundingBox { x: 0.0, y: 0.0, width: F64(size.0), height: F64(size.1) }
}

fn holds(outer: BoundingBox, inner: BoundingBox) -> Bool {
  outer.x <= inner.x
    and inner.x + inner.width <= outer.x + outer.width
    and outer.y <= inner.y
    and inner.y + inner.height <= outer.y + outer.height
}

fn heading(text: Str) -> Text { css(".note h3", text: text) }

// A click scrolls to its target, so this also expects that the page is still at its top.
fn expect_in_view(player: Player, size: Screen, targets: [Text]) {
  expect player.tab.bounding_box(css("html")).y == 0.0
  for target in targets {
    expect holds(window_of(size), player.tab.bounding_box(target))
  }
}

test "on a sideways phone, a hint's picture and its words are in view together" {
  set_time_limit(120s)
  size = each(phones)
  player = open_at(size, 9)
  player.tab.click("Hint")
  expect_in_view(player, size, [
    board(), heading("H1 must be water"), "Shade it as water", "Close", "Water", "Rock", "Undo",
  ])
  expect player.tab.bounding_box(board()).height >= 0.75 * F64(size.1)
}

test "a long hint can be read to its end, with the slate still in view" {
  set_time_limit(120s)
  player = open_at((568, 320), 9)
  for _ in 0..27 { player.tab.press("h") }
  words = css(".note p")
  expect player.tab.has_text(words, "takes at least 6.")
  for _ in 0..3 {
    expect_in_view(player, (568, 320), [
      board(),
      heading("H3 must be rock"),
      words,
      "Shade it as rock",
    ])
    player.tab.scroll_by(words, 0.0, 200.0)
  }
}

test "turning the phone keeps the slate, its history and the hint" {
  player = open_at((390, 844), 1)
  player.sweep("A1")
  player.tab.click("Hint")
  hint = player.status()
  player.tab.resize(844, 390)
  expect player.status() == hint and hint.starts_with("C1 must be water")

  (x, y) = player.pixel("E5")
  player.tab.finger_down(board(), x, y)
  player.tab.finger_up()
  expect player.slate() == "~~.~. ..... .~.~. ....~ ~.~.~"
  for _ in 0..2 { player.tab.click("Undo") }
  expect player.slate() == first_fresh
}

test "on a sideways phone, the whole cave is in view during the tour" {
  player = open_at((667, 375), 1)
  player.tab.set_frame_rate(5)
  player.solve_first_dive()
  expect_in_view(player, (667, 375), [board(), heading("Mapped"), "Next dive", "Skip the tour"])
}
