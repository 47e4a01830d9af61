import icons { Icon }
import site
import widgets/shortcuts
import widgets/toasts
import ./board { Board }
import ./commands { commands, obey }
import ./help { Help, Key }
import ./logbook
import ./notes { Note }
import ./picker { Picker }
import ./session
import ./tools { AidSwitches, Edits, Pencils }
import ./voyage

const config = site.Config { base: "./" }

view Page() {
  var listener = shortcuts.Listener()
  var is_picking = false
  var is_helping = false

  <div
    class="page dark"
    on.keydown={
      if voyage.is_ready and @listener.press(event, commands) is some(order) {
        obey(order, event.repeat)
      }
    }
  >
    <header class="masthead">
      <h1>"Arrows Toward Open Air"</h1>
      if logbook.trouble is some(trouble) { <Unsaved key={trouble.name}/> }
      <button class="ghost" on.click={@is_picking = true}>
        <Icon name={icons.map}/><span>"Dives"</span>
      </button>
      <button class="ghost" aria-label="How to play" on.click={@is_helping = true}>
        <Icon name={icons.book_open}/><span class="wide-only">"How to play"</span>
      </button>
    </header>
    <main class="dive">
      if voyage.is_ready { <Dive/> } else { <Charting/> }
    </main>
    if @is_picking { <Picker on.close={@is_picking = false}/> }
    if @is_helping { <Help on.close={@is_helping = false}/> }
    <toasts.ToastList/>
  </div>
}

view Dive() {
  <title>"{session.id.title()} · Arrows Toward Open Air"</title>
  <hgroup class="heading">
    <p>{session.id.series()}</p>
    <h2>{session.id.title()}</h2>
  </hgroup>
  <div class="stage"><Board/></div>
  <div class="panel">
    <Pencils/>
    <Note/>
    <Edits/>
    <AidSwitches/>
    <Key/>
  </div>
}

view Charting() {
  <div class="stage charting"><span class="spinner"></span><p>"Laying the guideline…"</p></div>
}

// Once dismissed, it stays away until there's a new kind of trouble, or the old kind comes back.
view Unsaved() {
  var is_dismissed = false

  if not @is_dismissed {
    <p class="unsaved" role="alert">
      <span>"Your changes couldn't be saved on this device."</span>
      <button class="link" on.click={@is_dismissed = true}>"Dismiss"</button>
    </p>
  }
}
