// Playing in a window that's wider than it's tall.
import test_tabs { BoundingBox, becomes_true, css, role }
import ./player { Player, Pointer, Screen, board, first_fresh, open_page }

with test_tabs

const phones: List<Screen> = [(568, 320), (667, 375), (740, 360), (844, 390)]

fn window_of(size: Screen) -> BoundingBox {
  BoundingBox { x: 0.0, y: 0.0, width: F64(size.0), height: F64(size.1) }
}

fn holds(outer: BoundingBox, inner: BoundingBox) -> Bool {
  outer.x <= inner.x
    and inner.x + inner.width <= outer.x + outer.width
    and outer.y <= inner.y
    and inner.y + inner.height <= outer.y + outer.height
}

fn heading(text: Str) -> Text { css(".note h3", text: text) }

// A click scrolls to its target, so this also expects that the page is still at its top.
fn expect_in_view(player: Player, size: Screen, targets: [Text]) {
  expect player.tab.bounding_box(css("html")).y == 0.0
  for target in targets {
    expect holds(window_of(size), player.tab.bounding_box(target))
  }
}

test "on a sideways phone, a hint's picture and its words are in view together" {
  set_time_limit(120s)
  size = each(phones)
  player = open_page("/?dive=9", size: size)
  player.tab.click("Hint")
  expect_in_view(player, size, [
    board(), heading("H1 must be water"), "Shade it as water", "Close", "Suppose", "Water", "Rock",
    "Undo",
  ])
  expect player.tab.bounding_box(board()).height >= 0.75 * F64(size.1)
}

test "on a sideways phone, a trial's picture, its words and its buttons are in view together" {
  set_time_limit(120s)
  size = each(phones)
  player = open_page("/?dive=12", size: size)
  expect_in_view(player, size, ["Hint", "Ask", "Suppose"])
  player.tab.click("Suppose")
  player.right_click("B1")
  expect_in_view(player, size, [
    board(),
    "Water",
    "Rock",
    heading("Supposing that B1 is rock"),
    css(".note p"),
    "Keep",
    "Drop",
    "Rule it out",
    "Undo",
  ])
  expect player.status().ends_with("the arrow at A1 points into rock.")
    and hidden_words(player).1 < 1.0
  player.tab.click("Rule it out")
  expect player.status().ends_with("so B1 is settled as water.")
    and player.slate().starts_with("~~.~")
}

test "on a sideways phone, a question and its answer are each in view with the slate" {
  set_time_limit(120s)
  size = each(phones)
  player = open_page("/?dive=12", size: size)
  player.tab.click("Ask")
  expect_in_view(player, size, [board(), heading("Which cell?"), "Hint", "Close", "Suppose"])
  player.sweep("F12")
  expect_in_view(player, size, [board(), heading("F12 must be water"), "Shade it as water"])
}

// How much of the note's words is hidden above their space, and how much below it.
fn hidden_words(player: Player) -> (F64, F64) {
  (space, words) = (player.tab.bounding_box(css(".words")), player.tab.bounding_box(css(".note p")))
  (space.y - words.y, words.y + words.height - space.y - space.height)
}

// The first of these just fits, and the second is the longest of its dive.
test "a long hint can be read to its end, with the slate still in view" {
  set_time_limit(120s)
  (taken, title, ending) = each(
    (13, "H3 must be rock", "takes at least 6."),
    (17, "E6 must be rock", "so its longer one counts."),
  )
  player = open_page("/?dive=9", size: (568, 320))
  for _ in 0..=2 * taken { player.tab.press("h") }
  expect player.status().ends_with(ending) and hidden_words(player).0 == 0.0
  if taken == 17 { expect hidden_words(player).1 > 20.0 }
  for _ in 0..3 {
    expect_in_view(player, (568, 320), [board(), heading(title), css(".words"), "Shade it as rock"])
    player.tab.scroll_by(css(".words"), 0.0, 200.0)
  }

  expect hidden_words(player).1 < 1.0
}

// A key turns one long warning into another, with no other note between them.
test "new words begin at their top, though the last were scrolled" {
  set_time_limit(120s)
  player = open_page("/?dive=9", size: (568, 320))
  for _ in 0..34 { player.tab.press("h") }
  player.sweep("E6")
  warning = player.status()
  player.tab.scroll_by(css(".words"), 0.0, 20.0)
  expect hidden_words(player).0 > 0.0
  player.point_at("G7")
  player.tab.press("r")
  (above, below) = hidden_words(player)
  expect player.status() != warning and above == 0.0 and below > 1.0
}

test "turning the phone keeps the slate, its history and the hint" {
  player = open_page("/?dive=1", size: (390, 844))
  player.sweep("A1")
  player.tab.click("Hint")
  hint = player.status()
  player.tab.resize(844, 390)
  expect player.status() == hint and hint.starts_with("C1 must be water")

  (x, y) = player.pixel("E5")
  player.tab.finger_down(board(), x, y)
  player.tab.finger_up()
  expect player.slate() == "~~.~. ..... .~.~. ....~ ~.~.~"
  for _ in 0..2 { player.tab.click("Undo") }
  expect player.slate() == first_fresh
}

test "on a sideways phone, the whole cave is in view during the tour" {
  player = open_page("/?dive=1", size: (667, 375))
  player.tab.set_frame_rate(5)
  player.solve_first_dive()
  expect_in_view(player, (667, 375), [board(), heading("Mapped"), "Next dive", "Skip the tour"])
}

// The shortest and the squarest windows, and those on each side of a change in the layout.
const others: List<Screen> = [
  (568, 567), (640, 480), (768, 320), (768, 767), (769, 320), (769, 576), (769, 577), (769, 768),
  (1024, 600), (1280, 800), (2560, 320), (2560, 1440),
]

// What has to be in view while playing, and what only has to be within reach.
const at_hand = "#board, .pencils button, .note, .edits button, [role=alert]"
const elsewhere = "h1, .masthead > button, .heading, .readout, .aids, .key"

fn are_apart(boxes: [BoundingBox]) -> Bool {
  every i in 0..boxes.size { boxes[..i].all(other => not other.overlaps(boxes[i])) }
}

fn expect_playable(player: Player, size: Screen) {
  tab = player.tab
  page = tab.bounding_box(css("html"))
  expect page.y == 0.0 and not tab.overflows_horizontally(css("html"))
  needed = tab.bounding_boxes(css(at_hand))
  expect needed.all(box => holds(window_of(size), box))
  rest = tab.bounding_boxes(css(elsewhere))
  expect rest.all(box => holds(page, box))

  // The notice floats over the foot of a tall window, so it's only kept clear of what's needed.
  expect are_apart(needed)
  expect are_apart(tab.bounding_boxes(css("{elsewhere}, #board, .pencils, .note, .edits")))

  note = tab.bounding_box(css(".note"))
  parts = tab.bounding_boxes(css(".note h3, .words, .note button"))
  expect parts.all(box => holds(note, box)) and are_apart(parts)
  expect hidden_words(player).1 < 1.0 or tab.bounding_box(css(".words")).height >= 55.0
  expect not tab.overflows_horizontally(css(".words, button"))
  if phones.has(size) {
    expect tab.bounding_box(board()).height >= 0.75 * F64(size.1)
  }
}

type Stage =
  | advice
  | long_hint
  | mistake
  | only_rock
  | mapped
  | long_title
  | unsaved
  | clash
  | long_verdict
  | trial_lacks_rock
  | ruled_out
  | question
  | long_answer

fn reach(player: Player, stage: Stage) {
  match stage {
    :advice => {}
    :long_hint => {
      player.tab.visit("/?dive=9")
      for _ in 0..35 { player.tab.press("h") }
    }
    :mistake => {
      player.right_click("C1")
      player.right_click("A4")
      player.sweep("B2 D2")
      player.tab.click("Hint")
    }
    :only_rock => player.flood_first_dive()
    :mapped => player.solve_first_dive()
    :long_title => {
      player.tab.visit("/?dive=labyrinth-4294967295")
      expect becomes_true(10s, () => player.tab.is_visible(board()))
    }
    :unsaved => {
      player.tab.set_storage_full(true)
      player.sweep("A1")
      expect player.tab.is_visible(role(:alert))
    }
    :clash => {
      // The notice is at its longest when it has to name this cave.
      reach(player, :long_title)
      player.tab.set_storage_full(true)
      player.tab.press("s")
      player.tab.set_storage_full(false)
      player.store_logbook(`{"slates":{"labyrinth-4294967295":"~"}}`)
      expect player.notice().contains("changed this dive")
      player.tab.click("Dives")
      player.tab.click("Even Split, 5 × 5")
      expect player.notice().contains("changed Labyrinth 4294967295")
    }
    :long_verdict => {
      player.tab.press("s")
      player.sweep("A1 A2 E2")
      player.tab.press("o")
      expect player.status().contains("a guess may be to blame")
    }
    :trial_lacks_rock => {
      player.tab.press("s")
      player.flood_first_dive()
      player.tab.press("o")
      expect player.tab.count(css(".note button")) == 4
    }
    :ruled_out => {
      player.flood_first_dive()
      player.tab.press("s")
      player.sweep("B2")
      player.tab.press("o")
      expect player.status().starts_with("Every marker is true Supposing water")
    }
    :question => {
      player.flood_first_dive()
      player.tab.press("a")
      expect player.status().starts_with("Which cell?")
        and player.tab.count(css(".note button")) == 4
    }
    :long_answer => {
      player.tab.visit("/?dive=12")
      player.tab.press("a")
      player.sweep("B6")
      expect player.status().ends_with("cells in a dashed frame.")
    }
  }
}

test "in any window that's wider than it's tall, the game is in view and nothing overlaps" {
  set_time_limit(240s)
  player = open_page("/", by: each(Pointer.all))
  player.tab.set_frame_rate(1)
  reach(player, each(Stage.all))
  for size in phones + others {
    player.tab.resize(size.0, size.1)
    expect_playable(player, size)
  }
}

test "a phone that was scrolled while upright has the game in view once it's turned" {
  player = open_page("/?dive=9", size: (320, 568))
  player.tab.click("Hint")
  expect player.tab.bounding_box(css("html")).y < 0.0
  player.tab.resize(568, 320)
  expect_playable(player, (568, 320))
}

test "the notice of a failed save comes into view on a sideways phone that's been scrolled" {
  player = open_page("/?dive=1", size: (568, 320))
  player.tab.set_storage_full(true)
  player.tab.click("Count steps for me")
  expect holds(window_of((568, 320)), player.tab.bounding_box(role(:alert)))
}

test "a notice that's been scrolled past comes back into view when the note says Mapped" {
  player = open_page("/?dive=1", size: (568, 320))
  player.tab.set_storage_full(true)
  player.flood_first_dive()
  player.tab.click("Rock")
  player.sweep("B2 D2 D4 B4")
  player.tab.scroll_by(board(), 0.0, 50.0)
  expect player.tab.bounding_box(role(:alert)).y < 0.0
  player.tap("A4")
  expect player.status().starts_with("Mapped")
  expect holds(window_of((568, 320)), player.tab.bounding_box(role(:alert)))
}

test "both dialogs can be used on the smallest sideways phone" {
  player = open_page("/?dive=1", size: (568, 320))
  player.tab.click(each("Dives", "How to play"))
  expect holds(window_of((568, 320)), player.tab.bounding_box(role(:dialog)))
  expect not player.tab.overflows_horizontally(role(:dialog))
  player.tab.click("Close")
  expect player.tab.count(role(:dialog)) == 0
}
