// The question that comes before anything that Undo can't bring back.
import widgets/dialog
import widgets/toasts
import ../desk

// A yes only covers the work that was there when she was asked. Another tab may have saved since.
pub fn agrees(question: Text, detail: Text, accept: Text) -> Bool {
  asked_about = desk.workbook
  if not await dialog.confirm(question, detail: detail, accept: accept, is_destructive: true) {
    return false
  }

  if desk.workbook != asked_about {
    toasts.show("Your work changed while this was open, so nothing was erased.", kind: :error)
    return false
  }

  true
}
