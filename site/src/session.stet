// The dive that's open, and all the ways in which its slate is changed.
import extra/undo
import ./rules/dives { dives }
import ./rules/grid { Direction }
import ./rules/puzzle { Shade }
import ./rules/sketch { Sketch, Stroke }

// A stroke that's still under way. It becomes one step of the history when it ends.
data Drag { stroke: Stroke, before: Sketch }

pub var dive = dives[0]
pub var sketch = Sketch(dives[0].cave)
pub var history = undo.History<Sketch>.new()
pub var pencil = Shade.water

// The cell that the mouse is over, or that the arrow keys have moved to.
pub var cursor: Int? = none
var drag: Drag? = none

pub live puzzle = @sketch.cave.puzzle
pub live is_dragging = @drag is not none

// Passing through the solution in the middle of a stroke doesn't count.
pub live is_solved = not @is_dragging and @sketch.is_solved()

pub fn pick_pencil(shade: Shade) { @pencil = shade }

pub fn point_at(cell: Int?) { @cursor = cell }

pub fn move_cursor(direction: Direction) {
  @cursor = if @cursor is some(cell) { @puzzle.grid.step(cell, direction) else cell } else { 0 }
}

pub fn shade_cursor(shade: Shade) {
  cell = @cursor else return
  if @is_solved { return }
  var next = @sketch
  next.shade(cell, shade)
  change_to(next)
}

pub fn begin_stroke(cell: Int, shade: Shade) {
  end_stroke()
  if @is_solved { return }
  @drag = Drag { stroke: @sketch.start_stroke(cell, shade), before: @sketch }
  extend_stroke(cell)
}

pub fn extend_stroke(cell: Int) {
  stroke = @drag?.stroke else return
  @sketch.apply(stroke, cell)
}

pub fn end_stroke() {
  finished = @drag.take() else return
  if finished.before != @sketch { @history.record(finished.before) }
}

pub fn cancel_stroke() {
  canceled = @drag.take() else return
  @sketch = canceled.before
}

pub fn undo_step() {
  end_stroke()
  @history.undo(edit @sketch)
}

pub fn redo_step() {
  end_stroke()
  @history.redo(edit @sketch)
}

pub fn wipe() { change_to(Sketch(@sketch.cave)) }

fn change_to(take next: Sketch) {
  end_stroke()
  if next != @sketch { @history.record(replace(edit @sketch, next)) }
}
