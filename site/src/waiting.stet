// A game that's left on the screen stops and waits for its player, so that its hole's clock doesn't
// run on until it's too long to load.
import browser
import ./game

// Five minutes, in milliseconds.
const patience = 5.0 * 60.0 * 1000.0

// How long the hole has run with no sign of the player, in milliseconds of real time.
var idle_time = 0.0
var is_tab_visible = Window.is_visible()

task watch_visibility {
  document.on_visibilitychange(_ => @is_tab_visible = Window.is_visible())
  await until false
}

// Even a press that's ignored is a sign of the player. A key that repeats isn't, since something
// may be lying on it.
task watch_player {
  window.on_pointerdown(_ => @idle_time = 0.0, capture: true)
  window.on_click(_ => @idle_time = 0.0, capture: true)
  window.on_keydown(event => if not event.repeat { @idle_time = 0.0 }, capture: true)
  await until false
}

task count_afresh {
  restart on game.hole

  @idle_time = 0.0
}

task count_idle_time {
  run while @is_tab_visible and game.is_ball_moving

  var last_frame = await Window.next_frame()
  while @idle_time < patience {
    now = await Window.next_frame()
    @idle_time += now - last_frame
    last_frame = now
  }

  @idle_time = 0.0
  game.open_sheet(:waiting)
}

pub view Waiting() {
  <hgroup class="waiting">
    <p>"Still there?"</p>
    <h2>"The game is waiting"</h2>
  </hgroup>
  <p>"The ball will go on from where it is."</p>
  <footer>
    <button class="primary" autofocus on.click={game.close_sheet()}>"Play on"</button>
  </footer>
}
