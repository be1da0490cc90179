import icons { Icon }
import ../forms

// The top of a dialog that has nothing to send, and so no Cancel.
pub view DialogHeader(title: Str) {
  <header class="row">
    <h2>{title}</h2>
    <button class="ghost icon end" aria-label="Close" on.click={forms.close()}>
      <Icon name={icons.x}/>
    </button>
  </header>
}
