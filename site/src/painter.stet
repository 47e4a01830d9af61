// Keeping the board's canvas up to date.
import browser
import ./draw/aids { frame_cursor }
import ./draw/cavern { draw_cavern }
import ./draw/lamp { draw_tour }
import ./draw/pen { Pen, prepare }
import ./draw/scene { Scene, draw_scene }
import ./lamplight
import ./logbook
import ./session

// The board's width. Nothing reads it but the tasks that repaint when it changes.
var width = 0

// How often the browser has reset its graphics, and given one of the two canvases back empty.
var resets = 0

live scene = Scene {
  sketch: session.sketch,
  cursor: session.cursor,
  shows_distances: logbook.aids.distances,
  flaw: session.warning?.flaw,
  hint: session.hint?.hint,
  verdict: session.ruling?.verdict,
}

// The finished cave has no lettering, so only the frame shows which cell is being read out. It
// keeps out of the way of the tour.
live cave_cursor = if lamplight.is_touring { none } else { session.cursor }

pub fn watch(board: HTMLCanvasElement) {
  ResizeObserver(_ => @width = board.client_width).observe(board)
  count_resets(board)
}

fn count_resets(canvas: HTMLCanvasElement) { canvas.on_contextrestored(_ => @resets += 1) }

fn pen_for(canvas: HTMLCanvasElement) -> Pen? {
  prepare(canvas, document.element("canvas#board").client_width, session.puzzle.grid)
}

// It paints for as long as it's drawn. Its hidden canvas holds the finished cave, which is too slow
// to draw afresh in each frame of the tour.
pub view Painter() {
  task paint_slate {
    run while not session.is_solved
    restart on @scene, @width, @resets

    await next_draw()
    draw_scene(pen_for(document.element("canvas#board")) else return, @scene)
  }

  task paint_cave {
    run while session.is_solved
    restart on session.id, lamplight.is_touring, @cave_cursor, @width, @resets

    await next_draw()
    backdrop = document.element("canvas#backdrop")
    draw_cavern(pen_for(backdrop) else return, session.puzzle, session.sketch.slate)
    loop {
      pen = pen_for(document.element("canvas#board")) else return
      draw_tour(
        pen, backdrop, session.sketch.cave, lamplight.tour, lamplight.progress, lamplight.dawn,
      )
      frame_cursor(pen, session.puzzle.grid, @cave_cursor)
      if not lamplight.is_touring { return }
      _ = await Window.next_frame()
    }
  }

  <canvas id="backdrop" hidden on.mount={count_resets(element)}></canvas>
}
