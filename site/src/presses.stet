// Dropping the second half of a double click or tap, when the first has changed what's under it.
// Stet does that by itself only where one control takes another's place.
import browser
import page { Rect }
import ./draw/layout { cell_under, from_canvas }
import ./session

// How soon after one press is let go another has to begin, and how near, to be its second half.
const longest_gap_ms = 500.0
const farthest_pixels = 24.0

// `slate` is where the slate was, if that's what was pressed.
data Press {
  id: Int,
  x: F64,
  y: F64,
  slate: Rect?,
  lifted_at: F64? = none,
  stands_alone: Bool = false,
}

// The latest press that wasn't dropped.
var last: Press? = none

// `other` is a key, or a press that hasn't reached `begin`.
type Input = press | dropped_press | other

var latest_input = Input.other

// Call this on bringing up something that the player has yet to see. If a press did that, its
// second half is dropped, whatever it lands on.
pub fn drop_second_half() {
  if @latest_input == :press and edit @last is some(press) { press.stands_alone = true }
}

// The page, the slate and the dialogs each bring their presses here. Returns false if it's dropped.
pub fn begin(event: PointerEvent, slate: Rect? = none) -> Bool {
  press = Press { id: event.id, x: event.client_x, y: event.client_y, slate }
  if @last is some(first) and is_stray(first, press, event.time_stamp) {
    @latest_input = :dropped_press
    return false
  }

  (@last, @latest_input) = (press, :press)
  true
}

pub fn lift(event: PointerEvent) {
  if edit @last is some(press) and press.id == event.id and press.lifted_at is none {
    press.lifted_at = event.time_stamp
  }
}

// These listeners hear each event before any element does.
task watch {
  document.on_keydown(event => if not event.repeat { @latest_input = :other }, capture: true)
  document.on_pointerdown(_ => @latest_input = :other, capture: true)
  document.on_mousedown(event => stop_if_dropped(event), capture: true)

  // A screen reader's click has no press, and counts no clicks.
  document.on_click(event => if event.detail > 0 { stop_if_dropped(event) }, capture: true)
  await until false
}

fn stop_if_dropped(event: Event) {
  if @latest_input != :dropped_press { return }
  event.prevent_default()
  event.stop_propagation()
}

// Any first half may have uncovered the slate or moved it. So a second half only reaches a cell
// that it would have reached all along.
fn is_stray(first: Press, second: Press, now: F64) -> Bool {
  lifted_at = first.lifted_at else return false
  distance = (second.x - first.x).hypot(second.y - first.y)
  if now - lifted_at > longest_gap_ms or distance > farthest_pixels { return false }

  cell = cell_reached(second, second.slate)
  first.stands_alone or (cell is not none and cell != cell_reached(second, first.slate))
}

fn cell_reached(press: Press, slate: Rect?) -> Int? {
  (box, grid) = (try slate, session.puzzle.grid)
  cell_under(grid, from_canvas(grid, (press.x - box.x) / box.width, (press.y - box.y) / box.height))
}
