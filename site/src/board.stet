// The canvas, and what the pointer and the arrow keys do on it.
import browser
import page
import ./draw/layout { Point, cell_under }
import ./logbook
import ./painter
import ./presses { Pointer }
import ./rules/puzzle { other_shade }
import ./session
import ./wording { describe_cell }

// The pointer that holds the slate, as it last was, and the dive's height when it came down. It
// needn't have made the page's latest press, since a second finger doesn't take the slate over.
data Grip { pointer: Pointer, dive_height: F64? }

var grip: Grip? = none

// The slate is held until its pointer is lifted, and the page keeps still for all that time. The
// session's gesture may end sooner, as when a key is pressed, and a finished map is held with none.
pub live is_held = @grip is not none

// The dive keeps this height until the slate is let go. If it shrank with its note, a page that's
// been scrolled to its foot would slide under the pointer.
pub live held_height = @grip?.dive_height

task ignore_wheel {
  run while @is_held

  window.on_wheel(event => event.prevent_default(), passive: false)
  await until not @is_held
}

fn pointer_of(event: PointerEvent) -> Pointer { Pointer.of(event, slate: page.rect("#board")) }

fn press(event: PointerEvent) {
  // The page would otherwise take this for a second press, somewhere off the slate.
  event.stop_propagation()
  pointer = pointer_of(event)
  if not presses.begin(pointer, event.time_stamp) { return }
  if session.has_gesture or event.button is not (0 | 2) { return }
  cell = pointer.cell() else return
  is_other = event.button == 2 or event.shift or event.ctrl
  session.begin_gesture(cell, if is_other { other_shade(session.pencil) } else { session.pencil })
  @grip = Grip { pointer, dive_height: page.rect(".dive")?.height }
}

fn move(event: PointerEvent) {
  pointer = pointer_of(event)
  if not event.touch { session.point_at(pointer.cell()) }

  held = @grip else return
  if held.pointer.id != pointer.id { return }

  // The slate may still have moved, as when a phone is turned, and that isn't a drag.
  if pointer.slate != held.pointer.slate { return session.end_gesture() }
  if held.pointer.point() is some(from) and pointer.point() is some(to) { sweep(from, to) }
  @grip = Grip { ..held, pointer }
}

// This many are under half a cell apart, even from corner to corner of the largest slate.
const samples_per_sweep = 40

// A quick sweep skips over cells between two events, so this follows the line that joins them.
fn sweep(from: Point, to: Point) {
  grid = session.puzzle.grid
  var last: Int? = none
  for i in 1..=samples_per_sweep {
    cell = cell_under(grid, from.toward(to, F64(i) / F64(samples_per_sweep))) else continue
    if cell != last { session.extend_stroke(cell) }
    last = cell
  }
}

fn release(event: PointerEvent, is_kept: Bool) {
  if @grip?.pointer.id != event.id { return }
  @grip = none
  if is_kept { session.end_gesture() } else { session.cancel_gesture() }
}

fn press_key(event: KeyEvent) {
  if event.ctrl or event.meta or event.alt { return }
  match event.key {
    "ArrowUp" => session.move_cursor(:north)
    "ArrowRight" => session.move_cursor(:east)
    "ArrowDown" => session.move_cursor(:south)
    "ArrowLeft" => session.move_cursor(:west)
    " " | "Enter" => if session.cursor is some(cell)
        and not event.repeat
        and not session.has_gesture {
      session.begin_gesture(cell, session.pencil)
      session.end_gesture()
    }
    else => return
  }

  event.prevent_default()
}

pub view Board() {
  <canvas
    id="board"
    role="application"
    tabindex="0"
    autofocus={session.is_asking}
    aria-label="The slate. Move with the arrow keys, and press W for water or R for rock."
    class.lit={session.is_solved}
    on.mount={
      // The last canvas may have gone while it was held.
      @grip = none
      painter.watch(element)
    }
    on.pointerdown={press(event)}
    on.pointermove={move(event)}
    on.pointerup={release(event, true)}
    on.pointercancel={release(event, false)}
    on.pointerleave={session.point_at(none)}
    on.contextmenu={event.prevent_default()}
    on.keydown={press_key(event)}
  ></canvas>
  <painter.Painter/>
  <p class="readout" aria-live="polite">
    if session.cursor is some(cell) {
      {
        describe_cell(
          session.puzzle,
          session.sketch.slate,
          cell,
          logbook.aids.distances,
          is_on_trial: session.sketch.is_on_trial(cell),
        )
      }
    }
  </p>
}
