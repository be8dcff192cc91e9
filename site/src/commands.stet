// Everything that the keyboard can do.
import widgets/shortcuts { Command }
import ./game
import ./hints
import ./rivalry
import ./sound

pub type Order = stroke | pause | slow | fast | caddie | ghost | restart | mute | help

// If this were a constant, the claims in app.stet would need a proof that its keys are well formed.
pub live all: List<Command<Order>> = [
  Command { id: :stroke, label: "Take a stroke", keys: "space" },
  Command { id: :pause, label: "Pause", keys: "p" },
  Command { id: :slow, label: "Slow motion", keys: "s" },
  Command { id: :fast, label: "Fast forward", keys: "f" },
  Command { id: :caddie, label: "Call or send away the caddie", keys: "c" },
  Command { id: :ghost, label: "Hide or show the ghost", keys: "g" },
  Command { id: :restart, label: "Restart the hole", keys: "r" },
  Command { id: :mute, label: "Turn sound on or off", keys: "m" },
  Command { id: :help, label: "Show this help", keys: "?" },
]

var listener = shortcuts.Listener()

pub fn hear(event: KeyEvent) {
  order = @listener.press(event, @all) else return

  // A key that's held down is still only one press.
  if event.repeat { return }
  match order {
    :stroke => game.press()
    :pause => game.toggle_pace(:paused)
    :slow => game.toggle_pace(:slow)
    :fast => game.toggle_pace(:fast)
    :caddie => hints.toggle()
    :ghost => rivalry.toggle_ghost()
    :restart => game.ask_to_restart_hole()
    :mute => sound.toggle()
    :help => game.open_sheet(:help)
  }
}
