// Running the lamp's tour of a finished map.
import ./rules/tour { tour_of }
import ./session

const slowest_steps_a_second = 3.0
const longest_seconds = 24.0
const dawn_seconds = 1.4

pub live tour = if session.is_solved { tour_of(session.sketch.cave) } else { [] }

// These two mean what they do in `draw_tour`. With no tour under way, the whole cave is lit.
pub var progress = 0.0
pub var dawn = 1.0
pub var is_touring = false

pub fn start() { (@progress, @dawn, @is_touring) = (0.0, 0.0, true) }

pub fn stop() { (@dawn, @is_touring) = (1.0, false) }

// Someone who prefers less motion can still start the tour by its button.
pub fn celebrate() {
  if not Window.matches_media("(prefers-reduced-motion: reduce)") { start() }
}

task swim {
  run while @is_touring

  var last_frame = await Window.next_frame()
  while @dawn < 1.0 {
    now = await Window.next_frame()

    // A hidden tab gets no frames, so a long gap counts as a short one.
    advance(min(now - last_frame, 250.0) / 1000.0)
    last_frame = now
  }

  stop()
}

fn advance(seconds: F64) {
  steps = F64(@tour.size - 1)
  if @progress < steps {
    @progress =
      min(@progress + seconds * max(slowest_steps_a_second, steps / longest_seconds), steps)
  } else {
    @dawn = min(@dawn + seconds / dawn_seconds, 1.0)
  }
}
