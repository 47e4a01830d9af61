// The key to the slate's symbols, and the rules in full.
import browser
import widgets/shortcuts
import ./commands { commands }
import ./draw/clues { draw_marker, draw_sun }
import ./draw/layout { center }
import ./draw/pen { cover, prepare }
import ./draw/slate { water_color }
import ./rules/grid { Grid }
import ./rules/puzzle { Clue, Marker }
import ./overlay { Overlay }
import ./picture { Picture }

pub view Key() {
  <ul class="key" aria-label="Key">
    <Symbol clue={:exit}>"An exit to open air"</Symbol>
    <Symbol clue={:marker(Marker { way: :east })}>"The one shortest way to an exit"</Symbol>
    <Symbol clue={:marker(Marker { way: :east, distance: 7 })}>
      "The same, and it's 7 steps long"
    </Symbol>
    <Symbol clue={:marker(Marker { way: :north, tied_way: :east })}>
      "Two ways that tie for shortest"
    </Symbol>
  </ul>
}

view Symbol(clue: Clue, children: view()) {
  <li><Picture aria-hidden="true" on.paint={paint_symbol(value, clue)}/>children()</li>
}

fn paint_symbol(canvas: HTMLCanvasElement, clue: Clue) {
  grid = Grid(1, 1)
  pen = prepare(canvas, 64, grid) else return
  cover(pen, grid, water_color)
  if clue is :marker(marker) {
    draw_marker(pen, center(grid, 0), marker, :open)
  } else {
    draw_sun(pen, center(grid, 0))
  }
}

pub view Help(on.close) {
  <Overlay title="How to play" on.close={on.close()}>
    <div class="help">
      <div>
        <p>
          "A diver has come back from a flooded cave with only the exits and a few markers from the guideline on the slate. Shade every other cell as water or rock, so that every marker is true."
        </p>
        <Key/>
        <ul>
          <li>"All water connects to an exit."</li>
          <li>"A step goes to a cell of water that shares a side. There are no diagonal steps."</li>
          <li>
            "The shortest swim may set off away from the exit, and it may end at any of them."
          </li>
          <li>
            "The cave has loops. If water in a cell would give a marker a shortcut, or a tie that it doesn't show, that cell is rock."
          </li>
          <li>"There's exactly one solution, and it needs no guessing."</li>
        </ul>
        <Asking/>
        <Trials/>
      </div>
      <div>
        <p>
          "Click or drag to shade, and go over it again to rub it out. The right button shades with the other pencil. A marker gets a tick while it's true of the water that you've shaded so far."
        </p>
        <p>"On the slate, the arrow keys move a frame, and Space uses the pencil."</p>
        <shortcuts.Sheet commands={commands}/>
      </div>
    </div>
  </Overlay>
}

view Asking() {
  <h3>"Asking about a cell"</h3>
  <p>
    "Hint chooses its own cell. To choose one yourself, press "
    <strong>"Ask"</strong>
    ", and then click or tap any unshaded cell, or press Space or Enter on the framed one. Nothing is shaded until you take the answer, which may look ahead to cells in dashed frames. If your slate has a mistake, you're told about that instead. Close or Escape calls the question off."
  </p>
}

view Trials() {
  <h3>"Trying a supposition"</h3>
  <p>
    <strong>"Suppose"</strong>
    " begins a trial, in which what's already shaded is settled and can't be changed. The first cell that you shade is your supposition, and gets a ring. Trial cells are loose tiles with dashed edges. There are no hints until the trial ends."
  </p>
  <ul>
    <li><strong>"Keep"</strong> " settles every trial cell, right or wrong."</li>
    <li><strong>"Drop"</strong> " rubs them all out."</li>
    <li>
      <strong>"Rule it out"</strong>
      " checks your argument. A trial cell follows if its other shade would make a contradiction, and any other is a guess. If the supposition and the cells that follow have a contradiction, the trial is dropped, and the supposition's cell is settled with the other shade."
    </li>
  </ul>
}
