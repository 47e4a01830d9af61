import site
import widgets/shortcuts
import ./board { Board }
import ./commands { commands, obey }
import ./notes { Note }
import ./session
import ./tools { AidSwitches, Edits, Pencils }

const config = site.Config { base: "./" }

view Page() {
  var listener = shortcuts.Listener()

  <div
    class="page dark"
    on.keydown={if @listener.press(event, commands) is some(order) { obey(order) }}
  >
    <header class="masthead"><h1>"Arrows Toward Open Air"</h1></header>
    <main class="dive">
      <hgroup class="heading"><h2>{session.dive.name}</h2></hgroup>
      <div class="stage"><Board/></div>
      <div class="panel">
        <Pencils/>
        <Note/>
        <Edits/>
        <AidSwitches/>
      </div>
    </main>
  </div>
}
