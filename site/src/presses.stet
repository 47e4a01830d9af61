// Hearing every press on the page, and dropping the second half of a double click or tap when the
// first has changed what's under it. Stet does that by itself only where one control takes
// another's place.
import browser
import page { Rect }
import widgets/dialog
import ./draw/layout { Point, cell_under, from_canvas }
import ./session

// How soon after one press is let go another has to begin, and how near, to be its second half.
const longest_gap_ms = 500.0
const farthest_pixels = 24.0

// A pointer at some pixel of the window. If it's on the slate or holds it, `slate` is where that
// was at the time.
pub data Pointer { id: Int, x: F64, y: F64, slate: Rect? }

pub fn Pointer.of(event: PointerEvent, slate: Rect? = none) -> Pointer {
  Pointer { id: event.id, x: event.client_x, y: event.client_y, slate }
}

// Where it is in the slate's picture.
pub fn Pointer.point(self) -> Point? {
  box = try @slate
  from_canvas(session.puzzle.grid, (@x - box.x) / box.width, (@y - box.y) / box.height)
}

pub fn Pointer.cell(self) -> Int? { cell_under(session.puzzle.grid, try @point()) }

data Press { pointer: Pointer, lifted_at: F64? = none, brought_something_new: Bool = false }

// The latest press that wasn't dropped.
var last: Press? = none

// `other` is a key, or a press that hasn't reached `begin`.
type Input = press | dropped_press | other

var latest_input = Input.other

// Call this on bringing up something that the player has yet to see. If a press did that, any
// second half will be dropped, whatever it lands on.
pub fn note_something_new() {
  if @latest_input == :press and edit @last is some(press) { press.brought_something_new = true }
}

// Returns false if the press is dropped.
pub fn begin(pointer: Pointer, now: F64) -> Bool {
  if @last is some(first) and is_stray(first, pointer, now) {
    @latest_input = :dropped_press
    return false
  }

  (@last, @latest_input) = (Press { pointer }, :press)
  true
}

fn lift(event: PointerEvent) {
  if edit @last is some(press) and press.pointer.id == event.id and press.lifted_at is none {
    press.lifted_at = event.time_stamp
  }
}

fn begin_off_slate(event: PointerEvent) { _ = begin(Pointer.of(event), event.time_stamp) }

// Presses come here from these two frames, since none bubbles out of a dialog, and from the slate.
// Listening to the document would need no frames, but its events' times ignore a test's clock.
pub view Frame(children: view(), ...div) {
  <div ... on.pointerdown={begin_off_slate(event)} on.pointerup={lift(event)}>children()</div>
}

pub view DialogFrame(on.close, children: view(), ...dialog.Dialog) {
  <dialog.Dialog
    ...
    on.close={on.close()}
    on.pointerdown={begin_off_slate(event)}
    on.pointerup={lift(event)}
  >
    children()
  </dialog.Dialog>
}

// These listeners hear each event before any element does.
task watch {
  document.on_pointerdown(_ => @latest_input = :other, capture: true)
  document.on_keydown(event => if not event.repeat { @latest_input = :other }, capture: true)
  document.on_mousedown(event => stop_if_dropped(event), capture: true)

  // A screen reader's click has no press, and counts no clicks.
  document.on_click(event => if event.detail > 0 { stop_if_dropped(event) }, capture: true)
  await until false
}

fn stop_if_dropped(event: Event) {
  if @latest_input != :dropped_press { return }
  event.prevent_default()
  event.stop_propagation()
}

// Any first half may have uncovered the slate or moved it. So a second half only reaches a cell
// that it would have reached all along.
fn is_stray(first: Press, second: Pointer, now: F64) -> Bool {
  lifted_at = first.lifted_at else return false
  distance = (second.x - first.pointer.x).hypot(second.y - first.pointer.y)
  if now - lifted_at > longest_gap_ms or distance > farthest_pixels { return false }

  (cell, cell_before) = (second.cell(), Pointer { ..second, slate: first.pointer.slate }.cell())
  first.brought_something_new or (cell is not none and cell != cell_before)
}
