import browser

// A canvas whose picture doesn't change. It's painted once it's laid out, and again whenever the
// browser has reset its graphics, which wipes it.
pub view Picture(on.paint: HTMLCanvasElement, ...canvas) {
  <canvas
    ...
    on.mount={
      element.on_contextrestored(_ => on.paint(element))
      await next_draw()
      on.paint(element)
    }
  ></canvas>
}
