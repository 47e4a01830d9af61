import test_tabs { css, role, wait }
import ./player { board, first_dive, first_fresh, open_page }

with test_tabs

test "the example in README.md goes as it says" {
  player = open_page("/?dive=1")
  player.tab.click("Hint")
  expect player.status()
    == "C1 must be water Suppose that it's rock. Then the arrow at B1 points into rock."
  wait(1s)
  player.tab.click("Shade it as water")
  player.click("B2")
  expect player.status()
    == "That can't be right As the slate stands, a swim north from B3 (red) reaches open air in 4 steps: 2 to the marker at B1, and then its 2. That's a shortcut, since the marker says 6."
  player.right_click("B2")
  expect player.status().starts_with("Each arrow points")
  player.flood_first_dive()
  player.tab.click("Fill in the rock")
  expect player.status().starts_with("Mapped") and player.tab.is_visible("Skip the tour")
}

test "the rules open in a dialog, which keeps its keys from the slate" {
  player = first_dive()
  player.tab.click("How to play")
  expect player.tab.has_text(role(:dialog), "There's exactly one solution")
  player.tab.press("h")
  player.tab.press("escape")
  expect player.tab.count(role(:dialog)) == 0
  expect player.status().starts_with("Each arrow points")
}

test "the rules explain Ask and a trial's buttons, and give their keys" {
  player = first_dive()
  player.tab.click("How to play")
  expect player.tab.texts(css(".help strong")) == ["Ask", "Suppose", "Keep", "Drop", "Rule it out"]
  keys = player.tab.texts(css(".help dt, .help dd")).join(" ")
  expect keys.contains("Ask about a cell A Close the hint or the question")
  expect keys.ends_with("Suppose S Keep the trial K Drop the trial D Rule it out O")
}

test "on a phone, the slate, the pencils and a hint are all in view" {
  tab = open_page("/?dive=12").tab
  tab.resize(390, 800, pixel_ratio: 2.0)
  tab.click("Hint")
  expect not tab.overflows_horizontally(css("html"))
  (slate, note) = (tab.bounding_box(board()), tab.bounding_box(css(".note")))
  expect slate.width > 350.0 and slate.y > 0.0 and note.y + note.height <= 800.0
  tab.click("Dives")
  expect not tab.overflows_horizontally(role(:dialog))
}

test "the slate is drawn again, and still shaded in the right place, after a resize" {
  player = first_dive()
  player.tab.resize(500, 900)
  expect player.slate() == first_fresh
  player.sweep("E5")
  expect player.slate() == ".~.~. ..... .~.~. ....~ ~.~.~"
}

test "random steps don't make the page panic" {
  set_time_limit(480s)
  first_dive().tab.run_random_steps(60)
}

// Undo and Redo are meant to repeat, as they do in other programs.
test "holding any other key on the slate does no more than pressing it" {
  set_time_limit(120s)
  keys = commands.filter(it => it.id is not (:undo | :redo)).map(it => Text(it.keys))
  key = each(keys + ["space", "enter"])
  player = first_dive()
  player.tab.press_in(board(), "down")
  player.tab.key_down(key)
  pressed = player.state()
  for _ in 0..3 {
    player.tab.key_repeat(key)
    expect player.state() == pressed
  }
}
