// The frame that the page's dialogs share.
import icons { Icon }
import widgets/dialog
import ./presses

pub view Overlay(title: Str, on.close, children: view()) {
  fn close() {
    presses.drop_second_half()
    on.close()
  }

  // Presses don't bubble out of a dialog to the page.
  <dialog.Dialog
    class="overlay"
    aria-label={title}
    on.close={close()}
    on.pointerdown={_ = presses.begin(event)}
    on.pointerup={presses.lift(event)}
  >
    <header>
      <h2>{title}</h2>
      <button class="ghost icon" aria-label="Close" on.click={close()}>
        <Icon name={icons.x}/>
      </button>
    </header>
    children()
  </dialog.Dialog>
}
