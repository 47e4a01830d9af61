import ./board { Board }
import ./rules/dives { dives }
import ./rules/sketch { Sketch }

view Page() {
  <main class="flow narrow">
    <h1>"Arrows Toward Open Air"</h1>
    <Board sketch={Sketch(dives[0].cave)}/>
  </main>
}
