// The pencils and buttons beside the slate.
import icons { Icon }
import ./logbook
import ./rules/puzzle { Shade }
import ./session

pub view Pencils() {
  <div class="pencils" role="group" aria-label="Pencil">
    <Pencil shade={:water} label="Water"/>
    <Pencil shade={:rock} label="Rock"/>
  </div>
}

view Pencil(shade: Shade, label: Str) {
  <button
    aria-pressed={session.pencil == shade}
    disabled={session.is_solved}
    on.click={session.pick_pencil(shade)}
  >
    <span class="swatch {shade.name}"></span>
    {label}
  </button>
}

pub view Edits() {
  <div class="edits">
    <button class="ghost" disabled={not session.history.can_undo()} on.click={session.undo_step()}>
      <Icon name={icons.undo_2}/>
      "Undo"
    </button>
    <button class="ghost" disabled={not session.history.can_redo()} on.click={session.redo_step()}>
      <Icon name={icons.redo_2}/>
      "Redo"
    </button>
    <button class="ghost" disabled={session.sketch.is_fresh()} on.click={session.wipe()}>
      <Icon name={icons.eraser}/>
      "Wipe"
    </button>
  </div>
}

pub view AidSwitches() {
  <div class="aids">
    <Switch
      label="Count steps for me"
      is_on={logbook.aids.distances}
      on.flip={logbook.show_distances(value)}
    />
    <Switch
      label="Warn me of contradictions"
      is_on={logbook.aids.warnings}
      on.flip={logbook.show_warnings(value)}
    />
  </div>
}

view Switch(label: Str, is_on: Bool, on.flip: Bool) {
  <label>
    <input type="checkbox" role="switch" checked={is_on} on.change={on.flip(checked)}/>
    {label}
  </label>
}
