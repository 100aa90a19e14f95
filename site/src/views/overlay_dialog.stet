import icons { Icon }
import widgets/dialog
import ../overlay

// An overlay's frame, with its title, any line of status, and a Close button.
pub view OverlayDialog(title: Str, status: Str? = none, children: view(), ...dialog) {
  <dialog.Dialog aria-label={title} on.close={overlay.close()} ...>
    <div class="controls">
      <h2 class.grow={status is none}>{title}</h2>
      if status is some(text) { <p class="muted grow" role="status">{text}</p> }
      <button class="ghost icon" aria-label="Close" on.click={overlay.close()}>
        <Icon name={icons.x}/>
      </button>
    </div>
    children()
  </dialog.Dialog>
}
