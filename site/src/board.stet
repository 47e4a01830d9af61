// The canvas.
import browser
import ./draw/pen { prepare }
import ./draw/slate { draw_clues, draw_ground }
import ./rules/sketch { Sketch }

pub view Board(sketch: Sketch) {
  var width = 0

  task paint {
    restart on sketch, @width

    await next_draw()
    canvas = document.element("canvas#board")
    pen = prepare(canvas, sketch.cave.puzzle.grid) else return
    draw_ground(pen, sketch.cave.puzzle, sketch.slate)
    draw_clues(pen, sketch.cave.puzzle, sketch.slate)
  }

  <canvas
    id="board"
    role="img"
    aria-label="The slate"
    on.mount={ResizeObserver(_ => @width = element.client_width).observe(element)}
  ></canvas>
}
