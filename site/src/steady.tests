// The slate stays still under a finger or the mouse, so a stroke shades only what it passes over.
import json
import test_tabs { css, role, wait }
import ./player { Player, Pointer, board, open_page }
import ./rules/book { Book }
import ./rules/dives { dives }
import ./rules/notation { write_slate }

with test_tabs

test "a tap at the foot of the page shades one cell, and a drag only those that it crosses" {
  set_time_limit(120s)
  (end, shaded) = each(("D11", "D11 H11 I11"), ("B11", "B11 C11 D11 H11 I11"))
  player = open_page("/?dive=12", size: (390, 844), by: :finger)
  fresh = player.slate()
  for cell in ["H11", "I11"] { player.tap(cell) }
  expect player.status().starts_with("That can't be right")
  player.scroll_to_foot()
  player.slide("D11", end)
  expect player.changed_since(fresh) == shaded
}

test "a tap at the foot of the page shades one cell, though it closes a hint or an answer" {
  set_time_limit(120s)
  player = open_page("/?dive=12", size: (390, 844), by: :finger)
  fresh = player.slate()
  if each(false, true) {
    player.tab.tap("Ask")
    player.tap("B6")
  } else {
    player.tab.tap("Hint")
  }

  wait(1s)
  expect player.status().contains("must be")
  player.scroll_to_foot()
  player.slide("D11", "D11")
  expect player.changed_since(fresh) == "D11"
}

// Whatever a press may take out of the note, or put in it.
type Note = warning | hint | long_answer | question | verdict

fn bring_up(player: Player, note: Note) {
  match note {
    :warning => for cell in ["H11", "I11"] { player.tap(cell) }
    :hint => player.tab.press("h")
    :long_answer => {
      player.tab.press("a")
      player.tap("B6")
    }
    :question => player.tab.press("a")
    :verdict => {
      player.tab.press("s")
      for cell in ["H11", "I11"] { player.tap(cell) }
      player.tab.press("o")
    }
  }

  wait(1s)
}

// A hint's picture shows a shade that the slate doesn't have, so this doesn't go by the canvas.
fn saved_slate(player: Player) -> Text {
  book = json.decode<Book>(player.stored_logbook() else "\{}")
  (book.slates.get("12") else write_slate(dives[11].puzzle.fresh_slate())).cut('/').0
}

test "in any layout, with any note, the slate is still until it's let go, and the stroke is true" {
  set_time_limit(240s)
  (width, height, by) = each(
    (390, 844, Pointer.finger),
    (430, 932, Pointer.mouse),
    (700, 950, Pointer.mouse),
    (568, 320, Pointer.finger),
    (1024, 600, Pointer.mouse),
  )
  note = each(Note.all)
  player = open_page("/?dive=12", size: (width, height), by: :finger)
  bring_up(player, note)
  player.scroll_to_foot()
  (before, box) = (saved_slate(player), player.tab.bounding_box(board()))
  path = ["D11", "C11", "B11"].map(cell => player.spot(cell))
  player.press_at(path[0], by)
  for spot in path {
    expect player.tab.bounding_box(board()) == box
    player.move_to(spot.plus(1.0, 0.0), by)
  }

  expect player.tab.bounding_box(board()) == box
  player.let_go(by)
  expect player.differences(before, saved_slate(player))
    == if note == :question { "" } else { "B11 C11 D11" }

  // The page then fits what's in it again.
  (key, dive) = (player.tab.bounding_box(css(".key")), player.tab.bounding_box(css(".dive")))
  expect (key.y + key.height - dive.y - dive.height).abs() < 1.0
}

test "the line under the slate doesn't move it, though that's shorter for some cells" {
  player = open_page("/?dive=12", size: (320, 700), by: :finger)
  player.scroll_to_foot()

  // F11's marker takes two lines to describe, which leaves a little more to scroll.
  player.move_to(player.spot("F11"), :mouse)
  player.tab.press("end")
  wait(1s)
  (box, path) = (player.tab.bounding_box(board()), ["F11", "A12", "H12"].map(it => player.spot(it)))
  player.press_at(path[0], :mouse)
  for spot in path { player.move_to(spot, :mouse) }
  expect player.readout() == "H12: an exit." and player.tab.bounding_box(board()) == box
}

type Upset = wheel | notice

test "neither the wheel nor a notice scrolls the slate until it's let go" {
  set_time_limit(120s)
  player = open_page("/?dive=12", size: (568, 320), by: :finger)
  fresh = player.slate()
  player.tab.set_storage_full(true)
  player.tap("H11")
  player.tab.click("Dismiss")
  player.tab.set_storage_full(false)
  upset = each(Upset.all)
  if upset == :notice { player.scroll_to_foot() }
  (box, spot) = (player.tab.bounding_box(board()), player.spot("D11"))
  player.press_at(spot, :mouse)
  match upset {
    :wheel => player.tab.scroll_by(board(), 0.0, 200.0)
    :notice => player.store_logbook(`{"slates":{"12":"~"}}`)
  }

  expect player.tab.bounding_box(board()) == box
  player.move_to(spot.plus(1.0, 0.0), :mouse)
  player.let_go(:mouse)
  expect player.changed_since(fresh) == "D11 H11"
  if upset == :notice { expect player.tab.bounding_box(role(:alert)).y >= 0.0 }
}

test "if the slate has to move, as when the phone is turned, the stroke goes no further" {
  set_time_limit(120s)
  (width, height) = each((844, 390), (330, 844))
  player = open_page("/?dive=12", size: (390, 844), by: :finger)
  fresh = player.slate()
  spot = player.spot("D11")
  player.press_at(spot, :mouse)
  player.tab.resize(width, height)
  player.move_to(player.spot("G8"), :mouse)
  player.let_go(:mouse)
  expect player.changed_since(fresh) == "D11"
}
