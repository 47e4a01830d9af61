// Listing an uncharted cave that's been mapped, and then started again.
import test_tabs { css, open_tab, wait }
import ./player { Player }

with test_tabs

fn open_cavern() -> Player {
  player = Player { tab: open_tab("/?dive=cavern-1"), side: 6 }
  player.tab.set_reduced_motion(true)
  wait(1s)
  player
}

fn solve(player: Player) {
  while not player.status().starts_with("Mapped") { player.tab.press("h") }
}

// Shades every unshaded cell of a fresh slate as water, which is wrong.
fn flood(player: Player) { player.sweep("A1 F1 F2 A2 A3 F3 F4 A4 A5 F5 F6 A6") }

fn started(player: Player) -> List<Text> {
  player.tab.press_in("Dives", "enter")
  titles = player.tab.texts(css(".unfinished button"))
  player.tab.press("escape")
  titles
}

test "a second go is listed while it's full but wrong, and not once it's solved" {
  set_time_limit(120s)
  player = open_cavern()
  solve(player)
  player.tab.click("Wipe")
  flood(player)
  player.tab.visit("/?dive=1")
  player.tab.reload()
  expect started(player) == ["Cavern 1"]

  player.tab.click("Dives")
  player.tab.click("Cavern 1")
  wait(1s)
  expect player.slate().replace(" ", "") == "~".repeat(36)
  expect player.status().starts_with("That can't be right")
  solve(player)
  expect started(player).is_empty()
}
