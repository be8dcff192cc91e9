// Every notice is shown from here, so that the same one is never on the screen twice at once.
import widgets/toasts { Kind }

pub const usual_time = 5s

// `repeats` counts the times that it has come again while it was showing.
data Notice { key id: Int, text: Text, kind: Kind, duration: Duration, repeats: Int = 0 }

var showing: List<Notice> = []
var last_id = 0

// If it's already showing, its time starts again. It goes on time even under a resting pointer.
pub fn show(text: Str, kind: Kind = :info, duration: Duration = usual_time) {
  if edit @showing.first_where(notice => notice.text == text) is some(notice) {
    notice.repeats += 1
  } else {
    @last_id += 1
    @showing.push(Notice { id: @last_id, text, kind, duration })
  }
}

pub fn show_unsaved() {
  show("Your changes couldn't be saved on this device.", kind: :error)
}

// This one stays while the pointer is on it, so that the link can be selected.
pub action show_uncopied(link: Text) {
  restart if running for link

  await toast("This browser wouldn't copy the link, which is {link}", :error, usual_time)
}

pub view Notices() {
  <toasts.ToastList/>
  for notice in @showing { <Lifetime notice={notice}/> }
}

view Lifetime(notice: Notice) {
  fn end() { @showing.retain(other => other.id != notice.id) }

  task keep_up {
    await toast(notice.text, notice.kind, 0s)
    end()
  }

  task time_out {
    restart on notice.repeats

    await sleep(notice.duration)
    end()
  }
}

// Only a toast with a button says when it has been closed, and goes when its caller is stopped. So
// each has a blank one, which style.css hides.
fn toast(text: Str, kind: Kind, duration: Duration) {
  _ = await toasts.show_with_button(text, "", kind: kind, duration: duration)
}
