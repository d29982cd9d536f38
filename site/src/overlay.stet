import icons { Icon }
import widgets/dialog

// A dialog with a title and a button to close it.
pub view Overlay(title: Str, on.close, children: view()) {
  <dialog.Dialog class="overlay" aria-label={title} on.close={on.close()}>
    <div class="stack">
      <div class="row">
        <h2>{title}</h2>
        <button class="icon ghost end" aria-label="Close" on.click={on.close()}>
          <Icon name={icons.x}/>
        </button>
      </div>
      children()
    </div>
  </dialog.Dialog>
}
