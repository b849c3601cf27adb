// Puts text on the clipboard, and says whether that worked.
import widgets/toasts

pub action copy_text(text: Text, notice: Text) {
  queue if running

  if await Clipboard.write(text) {
    toasts.show(notice, kind: :success)
  } else {
    toasts.show("This browser wouldn't copy it.", kind: :error)
  }
}
