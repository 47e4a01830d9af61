// The dive that's open, and all the ways in which its slate is changed.
import extra/undo
import ./explain { ExplainedHint, Ruling, Warning }
import ./lamplight
import ./logbook
import ./notice
import ./presses
import ./rules/cave { Cave }
import ./rules/dive_id { DiveId }
import ./rules/dives { dives }
import ./rules/grid { Direction }
import ./rules/puzzle { Shade }
import ./rules/sketch { Sketch, Stroke }

// The help that's open: the question that "Ask" puts, or a hint.
type Inquiry = question | hint(ExplainedHint)

// The sketch as the last change left it, and what's been said of it since. The next change begins a
// new turn, so nothing that's said outlasts its sketch.
data Turn { sketch: Sketch, inquiry: Inquiry? = none, ruling: Ruling? = none }

// What a press on the slate is doing, until it's let go.
type Gesture =
  // It shades a draft, which becomes one step of the history when the stroke ends.
  | shading(stroke: Stroke, draft: Sketch)
  // It has answered the question, or tried to, and shades nothing however far it's dragged.
  | picking

pub var has_opened = false
pub var id = DiveId.listed(1)
pub var history = undo.History<Sketch>.new()
pub var pencil = Shade.water

// The cell that the mouse is over, or that the arrow keys have moved to.
pub var cursor: Int? = none

var turn = Turn { sketch: Sketch(dives[0].cave()) }
var gesture: Gesture? = none

// The sketch that's shown, with any stroke that's under way.
pub live sketch: Sketch = if @gesture is some(:shading(_, draft)) { draft } else { @turn.sketch }

pub live puzzle = @sketch.cave.puzzle
pub live has_gesture = @gesture is not none
pub live hint: ExplainedHint? = if @turn.inquiry is some(:hint(shown)) { shown } else { none }
pub live is_asking = @turn.inquiry is some(:question)
pub live can_ask = @hint is none and @sketch.trial is none and @sketch.unshaded_count() > 0

tested claim if @is_asking { @can_ask and @sketch == @turn.sketch }

// A stroke hides the ruling once it changes a cell, but it may yet be taken back.
pub live ruling = if @sketch == @turn.sketch { @turn.ruling } else { none }

// Passing through the solution in the middle of a stroke doesn't count.
pub live is_solved = not @has_gesture and @sketch.is_solved()

// A trial may complete the map, which isn't solved until that's kept.
pub live is_complete = not @has_gesture and @sketch.is_complete()

pub live lacks_only_rock =
  not @has_gesture and @sketch.unshaded_count() > 0 and @sketch.with_rest_as_rock().is_complete()

// A full slate that's wrong always says why, since it would otherwise look stuck.
pub live warning = if not @has_gesture
    and (logbook.aids.warnings or @sketch.unshaded_count() == 0) {
  Warning.find(@sketch)
} else {
  none
}

pub fn open(next: DiveId, take cave: Cave) {
  @has_opened = true
  @id = next
  @cursor = none
  logbook.catch_up()
  start_from(Sketch.resume(cave, logbook.saved_work(next)))
  logbook.note_opening(next, @sketch)
  notice.reconsider(next, @is_solved, :opening)
}

task follow_other_tabs {
  restart on logbook.saved_work(@id)

  _ = adopt_saved_slate()
}

// Takes up what another tab has done to this dive, and returns false if that's nothing. The history
// goes, or Undo would erase that work.
fn adopt_saved_slate() -> Bool {
  newest = Sketch.resume(@turn.sketch.cave, logbook.saved_work(@id))
  if newest == @turn.sketch { return false }
  start_from(newest)
  true
}

fn start_from(take sketch: Sketch) {
  @turn = Turn { sketch }
  @gesture = none
  @history.clear()
  lamplight.stop()
}

pub fn pick_pencil(shade: Shade) { @pencil = shade }

pub fn point_at(cell: Int?) { @cursor = cell }

pub fn move_cursor(direction: Direction) {
  @cursor = if @cursor is some(cell) { @puzzle.grid.step(cell, direction) else cell } else { 0 }
}

pub fn shade_cursor(shade: Shade) {
  if @cursor is some(cell) and not @is_solved { shade_cell(cell, shade) }
}

fn shade_cell(cell: Int, shade: Shade) { change(sketch => sketch.shade(cell, shade)) }

// A press picks its cell while the question is open, and otherwise begins a stroke there.
pub fn begin_gesture(cell: Int, shade: Shade) {
  end_gesture()
  if @is_asking { pick(cell) } else if not @is_solved { begin_stroke(cell, shade) }
}

// The question stays open if the cell has no answer.
fn pick(cell: Int) {
  @gesture = :picking
  show_hint(ExplainedHint.about(@sketch, cell) else return)
}

fn begin_stroke(cell: Int, shade: Shade) {
  close_inquiry()
  @gesture = :shading(@sketch.start_stroke(cell, shade), @sketch)
  extend_stroke(cell)
}

pub fn extend_stroke(cell: Int) {
  if edit @gesture is some(:shading(stroke, draft)) { draft.apply(stroke, cell) }
}

pub fn end_gesture() {
  if @gesture.take() is some(:shading(_, draft)) { change_to(draft) }
}

// A stroke is taken back, but a cell that's been picked stays picked.
pub fn cancel_gesture() { @gesture = none }

pub fn undo_step() {
  end_gesture()
  var earlier = @sketch
  if @history.undo(edit earlier) { begin_turn(earlier) }
}

pub fn redo_step() {
  end_gesture()
  var later = @sketch
  if @history.redo(edit later) { begin_turn(later) }
}

pub fn wipe() { change(sketch => sketch = Sketch(sketch.cave)) }

pub fn fill_in_rock() {
  end_gesture()
  change_to(@sketch.with_rest_as_rock())
}

pub fn suppose() { change(sketch => sketch.suppose()) }

pub fn keep_trial() { change(sketch => sketch.keep_trial()) }

pub fn drop_trial() { change(sketch => sketch.drop_trial()) }

pub fn rule_it_out() {
  end_gesture()
  var next = @sketch
  found = Ruling.make(edit next) else return
  change_to(next)

  // Saving may have brought in another tab's slate instead.
  if @sketch == next { @turn.ruling = found }
}

// A hint takes the place of the question. A trial has none.
pub fn show_or_take_hint() {
  end_gesture()
  if @hint is some(shown) {
    shade_cell(shown.hint.cell, shown.hint.shade)
  } else if @sketch.trial is none {
    show_hint(ExplainedHint.find(@sketch) else return)
  }
}

pub fn ask_which_cell() {
  end_gesture()
  if @can_ask { @turn.inquiry = :question }
}

fn show_hint(take found: ExplainedHint) {
  presses.note_something_new()
  @turn.inquiry = :hint(found)
}

pub fn close_inquiry() { @turn.inquiry = none }

// Ending a stroke may bring in another tab's slate, so that comes before the sketch is read.
fn change(make_change: fn(edit Sketch)) {
  end_gesture()
  var next = @sketch
  make_change(edit next)
  change_to(next)
}

fn change_to(take next: Sketch) {
  if next == @turn.sketch { return }
  @history.record(@turn.sketch)
  begin_turn(next)
}

fn begin_turn(take next: Sketch) {
  // If another tab has saved this dive unheard, its slate takes the place of `next`.
  logbook.catch_up()
  if not adopt_saved_slate() { @turn = Turn { sketch: next } }

  logbook.save(@id, @sketch)
  notice.reconsider(@id, @is_solved, :change)
  if @is_solved { lamplight.celebrate() } else { lamplight.stop() }
}
