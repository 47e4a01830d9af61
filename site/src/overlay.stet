// The frame that the page's dialogs share.
import icons { Icon }
import widgets/dialog

pub view Overlay(title: Str, on.close, children: view()) {
  <dialog.Dialog class="overlay" aria-label={title} on.close={on.close()}>
    <header>
      <h2>{title}</h2>
      <button class="ghost icon" aria-label="Close" on.click={on.close()}>
        <Icon name={icons.x}/>
      </button>
    </header>
    children()
  </dialog.Dialog>
}
