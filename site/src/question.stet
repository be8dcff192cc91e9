// Asks the player before something is erased.
import widgets/dialog
import ./input

// Waits for the answer, which is true for a yes. Cancel has the focus.
pub fn ask(title: Str, accept: Str, detail: Str = "") -> Bool {
  is_agreed = await dialog.confirm(title, detail: detail, accept: accept, is_destructive: true)
  input.note_closing()
  is_agreed
}
