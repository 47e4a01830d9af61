import site
import ./board { Board }
import ./session
import ./tools { Edits, Pencils }

const config = site.Config { base: "./" }

view Page() {
  <div class="page dark">
    <header class="masthead"><h1>"Arrows Toward Open Air"</h1></header>
    <main class="dive">
      <hgroup class="heading"><h2>{session.dive.name}</h2></hgroup>
      <div class="stage"><Board/></div>
      <div class="panel">
        <Pencils/>
        <p role="status">
          if session.is_solved { "Every marker is true." } else { {session.dive.advice} }
        </p>
        <Edits/>
      </div>
    </main>
  </div>
}
