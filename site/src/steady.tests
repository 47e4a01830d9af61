// The slate stays still under a finger or the mouse, so a stroke shades only what it passes over.
import test_tabs { css, open_blank_tab, wait }
import ./player { Player, board }

with test_tabs

fn last_dive(width: Int, height: Int) -> Player {
  tab = open_blank_tab()
  tab.add_touch_screen()
  tab.resize(width, height)
  tab.visit("/?dive=12")
  Player { tab, side: 12 }
}

test "a tap at the foot of the page shades one cell, and a drag only those that it crosses" {
  (end, shaded) = each(("D11", "D11 H11 I11"), ("B11", "B11 C11 D11 H11 I11"))
  player = last_dive(390, 844)
  fresh = player.slate()
  for cell in ["H11", "I11"] { player.tap(cell) }
  expect player.status().starts_with("That can't be right")
  player.scroll_to_foot()
  player.slide("D11", end)
  expect player.changed_since(fresh) == shaded
}

test "a tap at the foot of the page shades one cell, though it closes a hint or an answer" {
  player = last_dive(390, 844)
  fresh = player.slate()
  if each(false, true) {
    player.tab.tap("Ask")
    player.tap("B6")
  } else {
    player.tab.tap("Hint")
  }

  wait(1s)
  expect player.status().contains("must be")
  player.scroll_to_foot()
  player.slide("D11", "D11")
  expect player.changed_since(fresh) == "D11"
}
