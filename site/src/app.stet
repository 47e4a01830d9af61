import browser
import icons { Icon }
import site
import widgets/shortcuts
import widgets/toasts
import ./board { Board }
import ./commands { commands, obey }
import ./help { Help, Key }
import ./notes { Note }
import ./notice
import ./picker { Picker }
import ./presses
import ./session
import ./tools { AidSwitches, Edits, Pencils }
import ./voyage

const config = site.Config { base: "./" }

// An upright phone may have been scrolled down to the note, but a sideways one has it all at the
// top.
fn scroll_up_when_turned() {
  sideways = window.match_media("(orientation: landscape)")
  sideways.on_change(_ => if sideways.matches { Window.scroll("html", 0, 0) })
}

view Page() {
  var listener = shortcuts.Listener()
  var is_picking = false
  var is_helping = false

  <presses.Frame
    class="page dark"
    on.mount={scroll_up_when_turned()}
    on.keydown={
      if voyage.is_ready and @listener.press(event, commands) is some(order) {
        obey(order, event.repeat)
      }
    }
  >
    <header class="masthead">
      <h1>"Arrows Toward Open Air"</h1>
      if notice.is_showing { <Unsaved key={notice.words(session.id)}/> }
      <button class="ghost" on.click={@is_picking = true}>
        <Icon name={icons.map}/><span>"Dives"</span>
      </button>
      <button class="ghost" aria-label="How to play" on.click={@is_helping = true}>
        <Icon name={icons.book_open}/><span class="wide-only">"How to play"</span>
      </button>
    </header>
    <main
      class="dive"
      class.held={board.is_held}
      style.height={if board.held_height is some(height) { "{height}px" }}
    >
      if voyage.is_ready { <Dive/> } else { <Charting/> }
    </main>
    if @is_picking { <Picker on.close={@is_picking = false}/> }
    if @is_helping { <Help on.close={@is_helping = false}/> }
    <toasts.ToastList/>
  </presses.Frame>
}

view Dive() {
  <title>"{session.id.title()} · Arrows Toward Open Air"</title>
  <hgroup class="heading">
    <p>{session.id.series()}</p>
    <h2>{session.id.title()}</h2>
  </hgroup>
  <div class="stage"><Board/></div>
  <div class="panel">
    <div class="controls"><Pencils/><Note/><Edits/></div>
    <AidSwitches/>
    <Key/>
  </div>
}

view Charting() {
  <div class="stage charting"><span class="spinner"></span><p>"Laying the guideline…"</p></div>
}

view Unsaved() {
  // A sideways phone may have been scrolled past it by the time that the note says "Mapped".
  task come_into_view {
    restart on session.is_solved

    await until not board.is_held
    Window.scroll_into_view("unsaved")
  }

  <p id="unsaved" role="alert">
    <span>{notice.words(session.id)}</span>
    <button class="link" on.click={notice.dismiss()}>"Dismiss"</button>
  </p>
}
