// The frame that the page's dialogs share.
import icons { Icon }
import ./presses

pub view Overlay(title: Str, on.close, children: view()) {
  fn close() {
    presses.note_something_new()
    on.close()
  }

  <presses.DialogFrame class="overlay" aria-label={title} on.close={close()}>
    <header>
      <h2>{title}</h2>
      <button class="ghost icon" aria-label="Close" on.click={close()}>
        <Icon name={icons.x}/>
      </button>
    </header>
    children()
  </presses.DialogFrame>
}
