import icons { Icon }
import widgets/toasts

pub view CopyButton(text: Str, ...button) {
  action copy_text() {
    skip if running

    if await Clipboard.write(text) {
      toasts.show("Copied.", kind: :success, duration: 2s)
    } else {
      toasts.show("This browser wouldn't copy it. Select the text instead.", kind: :error)
    }
  }

  <button on.click={copy_text()} ...><Icon name={icons.clipboard}/>"Copy"</button>
}
