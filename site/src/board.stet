// The canvas, and what the pointer and the arrow keys do on it.
import browser
import page { Rect }
import ./draw/layout { Point, cell_under, from_canvas }
import ./logbook
import ./painter
import ./presses
import ./rules/puzzle { other_shade }
import ./session
import ./wording { describe_cell }

// The pointer that's shading, where it last was, and the layout when it came down. Any other finger
// is ignored.
data Grip { id: Int, at: Point, slate: Rect?, dive: Rect? }

var grip: Grip? = none

pub live is_held = @grip is not none

// The dive keeps this height until the slate is let go. If it shrank with its note, a page that's
// been scrolled to its foot would slide under the pointer.
pub live held_height = @grip?.dive?.height

task ignore_wheel {
  run while @is_held

  window.on_wheel(event => event.prevent_default(), passive: false)
  await until not @is_held
}

fn point_of(event: PointerEvent) -> Point {
  from_canvas(session.puzzle.grid, event.x / event.width, event.y / event.height)
}

fn press(event: PointerEvent) {
  // The page would otherwise take this for a second press, somewhere off the slate.
  event.stop_propagation()
  slate = page.rect("#board")
  if not presses.begin(event, slate: slate) { return }
  if session.has_gesture or event.button is not (0 | 2) { return }
  at = point_of(event)
  cell = cell_under(session.puzzle.grid, at) else return
  is_other = event.button == 2 or event.shift or event.ctrl
  session.begin_gesture(cell, if is_other { other_shade(session.pencil) } else { session.pencil })
  @grip = Grip { id: event.id, at, slate, dive: page.rect(".dive") }
}

// A quick sweep skips over cells between two events, so this follows the line that joins them.
fn move(event: PointerEvent) {
  if not event.touch {
    session.point_at(cell_under(session.puzzle.grid, point_of(event)))
  }

  held = @grip else return
  if held.id != event.id { return }

  // The slate may still have moved, as when a phone is turned, and that isn't a drag.
  if page.rect("#board") != held.slate { return session.end_gesture() }
  (from, to) = (held.at, point_of(event))
  samples = 40
  for i in 1..=samples {
    cell = cell_under(session.puzzle.grid, from.toward(to, F64(i) / F64(samples))) else continue
    session.extend_stroke(cell)
  }

  @grip = Grip { ..held, at: to }
}

fn release(event: PointerEvent, is_kept: Bool) {
  if @grip?.id != event.id { return }
  @grip = none
  if is_kept { session.end_gesture() } else { session.cancel_gesture() }
}

fn press_key(event: KeyEvent) {
  if event.ctrl or event.meta or event.alt { return }
  match event.key {
    "ArrowUp" => session.move_cursor(:north)
    "ArrowRight" => session.move_cursor(:east)
    "ArrowDown" => session.move_cursor(:south)
    "ArrowLeft" => session.move_cursor(:west)
    " " | "Enter" => if session.cursor is some(cell)
        and not event.repeat
        and not session.has_gesture {
      session.begin_gesture(cell, session.pencil)
      session.end_gesture()
    }
    else => return
  }

  event.prevent_default()
}

pub view Board() {
  <canvas
    id="board"
    role="application"
    tabindex="0"
    autofocus={session.is_asking}
    aria-label="The slate. Move with the arrow keys, and press W for water or R for rock."
    class.lit={session.is_solved}
    on.mount={
      // The last canvas may have gone while it was held.
      @grip = none
      painter.watch(element)
    }
    on.pointerdown={press(event)}
    on.pointermove={move(event)}
    on.pointerup={release(event, true)}
    on.pointercancel={release(event, false)}
    on.pointerleave={session.point_at(none)}
    on.contextmenu={event.prevent_default()}
    on.keydown={press_key(event)}
  ></canvas>
  <painter.Painter/>
  <p class="readout" aria-live="polite">
    if session.cursor is some(cell) {
      {
        describe_cell(
          session.puzzle,
          session.sketch.slate,
          cell,
          logbook.aids.distances,
          is_on_trial: session.sketch.is_on_trial(cell),
        )
      }
    }
  </p>
}
