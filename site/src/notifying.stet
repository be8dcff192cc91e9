// Every notice is shown from here, so that the same one is never on the screen twice at once.
import widgets/toasts { Kind }

pub const usual_time = 5s

// If it's already showing, its time starts again. It goes on time even under a resting pointer.
pub action show(text: Text, kind: Kind = :info, duration: Duration = usual_time) {
  restart if running for text

  keep_up(text, kind)
  await sleep(duration)
  keep_up.stop_for(text)
}

action keep_up(text: Text, kind: Kind) {
  skip if running for text

  await toast(text, kind, 0s)
}

pub fn show_unsaved() {
  show("Your changes couldn't be saved on this device.", kind: :error)
}

// This one stays while the pointer is on it, so that the link can be selected.
pub action show_uncopied(link: Text) {
  restart if running for link

  await toast("This browser wouldn't copy the link, which is {link}", :error, usual_time)
}

// Only a toast with a button says when it has been closed, and goes when its caller is stopped. So
// each has a blank one, which style.css hides.
fn toast(text: Str, kind: Kind, duration: Duration) {
  _ = await toasts.show_with_button(text, "", kind: kind, duration: duration)
}
