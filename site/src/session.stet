// The dive that's open, and all the ways in which its slate is changed.
import extra/undo
import ./lamplight
import ./logbook
import ./presses
import ./rules/argument { Verdict, rule_out }
import ./rules/cave { Cave }
import ./rules/dive_id { DiveId }
import ./rules/dives { dives }
import ./rules/flaws { simplest_flaw }
import ./rules/grid { Direction }
import ./rules/hints { Hint, find_hint, hint_about }
import ./rules/puzzle { Shade }
import ./rules/sketch { Sketch, Stroke }

pub var has_opened = false
pub var id = DiveId.listed(1)
pub var sketch = Sketch(dives[0].cave())
pub var history = undo.History<Sketch>.new()
pub var pencil = Shade.water

// The cell that the mouse is over, or that the arrow keys have moved to.
pub var cursor: Int? = none
pub var hint: Hint? = none

// Whether the player has pressed "Ask", and has yet to pick her cell.
pub var is_asking = false
pub live can_ask = @hint is none and @sketch.trial is none and @sketch.unshaded_count() > 0

tested claim if @is_asking { @can_ask and @sketch == @saved }

// A stroke that's still under way. It becomes one step of the history when it ends.
var drag: Stroke? = none

// The sketch as this tab last saved or read it. If the logbook has another, that's another tab's.
var saved = @sketch

// What "Rule it out" last said of the `saved` sketch.
var last_verdict: Verdict? = none

// A stroke hides the verdict once it changes a cell, but it may yet be taken back.
pub live verdict = if @sketch == @saved { @last_verdict } else { none }

pub live puzzle = @sketch.cave.puzzle
pub live is_dragging = @drag is not none

// Passing through the solution in the middle of a stroke doesn't count.
pub live is_solved = not @is_dragging and @sketch.is_solved()

// A trial may complete the map, which isn't solved until that's kept.
pub live is_complete = not @is_dragging and @sketch.is_complete()

pub live lacks_only_rock =
  not @is_dragging and @sketch.unshaded_count() > 0 and @sketch.with_rest_as_rock().is_complete()

// A full slate that's wrong always says why, since it would otherwise look stuck.
pub live flaw = if not @is_dragging and (logbook.aids.warnings or @sketch.unshaded_count() == 0) {
  simplest_flaw(@puzzle, @sketch.slate)
} else {
  none
}

pub fn open(next: DiveId, take cave: Cave) {
  @has_opened = true
  @id = next
  @cursor = none
  start_from(Sketch.resume(cave, logbook.saved_work(next)))
  logbook.note_opening(next)
}

// Takes up what another tab has done to this dive. The history goes, or Undo would erase that work.
pub fn adopt_saved_slate() {
  newest = Sketch.resume(@sketch.cave, logbook.saved_work(@id))
  if newest != @saved { start_from(newest) }
}

fn start_from(take next: Sketch) {
  @saved = next
  @sketch = next
  @drag = none
  dismiss_hint()
  @last_verdict = none
  @history.clear()
  lamplight.stop()
}

pub fn pick_pencil(shade: Shade) { @pencil = shade }

pub fn point_at(cell: Int?) { @cursor = cell }

pub fn move_cursor(direction: Direction) {
  @cursor = if @cursor is some(cell) { @puzzle.grid.step(cell, direction) else cell } else { 0 }
}

pub fn shade_cursor(shade: Shade) {
  if @cursor is some(cell) and not @is_solved { shade_cell(cell, shade) }
}

fn shade_cell(cell: Int, shade: Shade) { change(sketch => sketch.shade(cell, shade)) }

pub fn begin_stroke(cell: Int, shade: Shade) {
  end_stroke()
  if @is_solved { return }
  if @is_asking { return pick(cell) }
  @hint = none
  @drag = @sketch.start_stroke(cell, shade)
  extend_stroke(cell)
}

pub fn extend_stroke(cell: Int) {
  stroke = @drag else return
  @sketch.apply(stroke, cell)
}

pub fn end_stroke() {
  if @drag.take() is none or @sketch == @saved { return }
  @history.record(@saved)
  note_change()
}

pub fn cancel_stroke() {
  @drag = none
  @sketch = @saved
}

pub fn undo_step() {
  end_stroke()
  if @history.undo(edit @sketch) { note_change() }
}

pub fn redo_step() {
  end_stroke()
  if @history.redo(edit @sketch) { note_change() }
}

pub fn wipe() { change_to(Sketch(@sketch.cave)) }

pub fn fill_in_rock() { change_to(@sketch.with_rest_as_rock()) }

pub fn suppose() { change(sketch => sketch.suppose()) }

pub fn keep_trial() { change(sketch => sketch.keep_trial()) }

pub fn drop_trial() { change(sketch => sketch.drop_trial()) }

pub fn rule_it_out() {
  end_stroke()
  var next = @sketch
  found = rule_out(edit next) else return
  change_to(next)

  // Saving may have brought in another tab's slate instead.
  if @sketch == next { @last_verdict = found }
}

// Takes the hint that's showing, or else asks for one. A trial has none.
pub fn ask_or_take_hint() {
  end_stroke()
  @is_asking = false
  if @hint is some(shown) {
    shade_cell(shown.cell, shown.shade)
  } else if @sketch.trial is none {
    show_hint(find_hint(@sketch.cave, @sketch.slate))
  }
}

pub fn ask_which_cell() {
  end_stroke()
  if @can_ask { @is_asking = true }
}

// The press goes on as a stroke that shades nothing, so that a second finger is still ignored.
fn pick(cell: Int) {
  show_hint(hint_about(@sketch.cave, @sketch.slate, cell))
  @is_asking = @hint is none
  @drag = Stroke { from: :unshaded, to: :unshaded }
}

fn show_hint(take found: Hint?) {
  if found is not none { presses.drop_second_half() }
  @hint = found
}

// Closes the hint, or calls off the question that would lead to one.
pub fn dismiss_hint() {
  @hint = none
  @is_asking = false
}

// Ending a stroke may bring in another tab's slate, so that comes before the sketch is read.
fn change(make_change: fn(edit Sketch)) {
  end_stroke()
  var next = @sketch
  make_change(edit next)
  change_to(next)
}

fn change_to(take next: Sketch) {
  end_stroke()
  if next == @sketch { return }
  @history.record(replace(edit @sketch, next))
  note_change()
}

fn note_change() {
  dismiss_hint()
  @last_verdict = none

  // If another tab has saved this dive unheard, its slate takes the place of this one.
  logbook.catch_up()
  @saved = @sketch
  logbook.save(@id, @sketch)
  if @sketch.is_solved() { lamplight.celebrate() } else { lamplight.stop() }
}
