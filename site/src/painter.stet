// Keeping the board's canvas up to date.
import browser
import ./draw/cavern { draw_cavern }
import ./draw/lamp { draw_tour }
import ./draw/pen { Pen, prepare }
import ./draw/scene { Scene, draw_scene }
import ./lamplight
import ./logbook
import ./session

// The board's width. Nothing reads it but the tasks that repaint when it changes.
var width = 0

live scene = Scene {
  sketch: session.sketch,
  cursor: session.cursor,
  shows_distances: logbook.aids.distances,
  flaw: session.flaw,
  hint: session.hint,
}

pub fn watch_size(board: HTMLCanvasElement) {
  ResizeObserver(_ => @width = board.client_width).observe(board)
}

fn pen_for(canvas: HTMLCanvasElement) -> Pen? {
  prepare(canvas, document.element("canvas#board").client_width, session.puzzle.grid)
}

// It paints for as long as it's drawn. Its hidden canvas holds the finished cave, which is too slow
// to draw afresh in each frame of the tour.
pub view Painter() {
  task paint_slate {
    run while not session.is_solved
    restart on @scene, @width

    await next_draw()
    draw_scene(pen_for(document.element("canvas#board")) else return, @scene)
  }

  task paint_cave {
    run while session.is_solved
    restart on session.id, lamplight.is_touring, @width

    await next_draw()
    backdrop = document.element("canvas#backdrop")
    draw_cavern(pen_for(backdrop) else return, session.puzzle, session.sketch.slate)
    loop {
      pen = pen_for(document.element("canvas#board")) else return
      draw_tour(
        pen, backdrop, session.sketch.cave, lamplight.tour, lamplight.progress, lamplight.dawn,
      )
      if not lamplight.is_touring { return }
      _ = await Window.next_frame()
    }
  }

  <canvas id="backdrop" hidden></canvas>
}
