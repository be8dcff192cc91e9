// Golf Among the Asteroids: a game of golf in which the ball is in orbit.
import icons { Icon }
import widgets/dialog
import widgets/toasts
import widgets/tooltips
import ./address
import ./best { Best }
import ./coaching
import ./commands
import ./controls { Controls, IconButton }
import ./game
import ./hints
import ./input
import ./instruments { Instruments }
import ./notifying { Notices }
import ./rivalry
import ./rules/caddie
import ./rules/course
import ./rules/round { Round }
import ./rules/shelf
import ./saving
import ./sheets { Sheets }
import ./sound
import ./stage { Stage }
import ./standing { Standing }
import ./wording

// A round is never erased unless the player has just agreed to that.
claim before game.restart_round() { dialog.confirm returned true }
claim never uses Round.new except [game.restart_round, saving.load]

// A hole that has a stroke is never restarted without a yes.
claim before Round.restart_hole(round) { round.play.strokes() == 0 or dialog.confirm returned true }

// A round is never removed from the list without a yes to a question that names its course.
claim before saving.remove(seed, _) {
  dialog.confirm(title: "Erase your round on course {seed}?") returned true
}

claim never uses shelf.erase except [saving.remove]

// Apart from replaying a saved round, a stroke comes only from the hole, a button or a key.
claim never uses Round.press except [game.press, saving.load]
claim never uses game.press except [Stage, Controls, commands.hear]

// Only what the player does, or their own ball dropping, saves a round. No link or rival can.
claim never uses saving.save except [
  game.press,
  game.restart_hole,
  game.next_hole,
  game.restart_round,
  game.tick,
]

// Nothing else changes the saved rounds, so looking at them can't.
claim never uses saving.write_browser except [saving.save, saving.remove]

// Only these write to the browser's storage.
claim never uses Storage.set except [
  saving.write_browser,
  Best.write_browser,
  sound.toggle,
  address.remember_day,
]

claim never uses Storage.set_if_unchanged except [Best.write_browser, sound.toggle]

// Every notice goes through the code that keeps it from showing twice, and takes it down.
claim never uses toasts.show
claim never uses toasts.show_with_button except [Notices, notifying.show_uncopied]

// The caddie's advice is only ever shown, so tuning it can't change a course.
claim never uses caddie.advise except [hints.consult]

view Page() {
  <main
    class="game dark"
    on.keydown={commands.hear(event)}
    on.pointerdown={input.hear_down(event)}
    on.pointerup={input.hear_up(event)}
  >
    <header>
      <h1>"Golf " <em>"among the"</em> " Asteroids"</h1>
      <div class="scores">
        <Score/>
        if rivalry.opponent is some(opponent) { <Standing opponent={opponent}/> }
      </div>
      <Menu/>
    </header>
    <Stage/>
    <footer>
      <Tip/>
      <Instruments/>
      <Controls/>
    </footer>
    <Sheets/>
    <dialog.ConfirmDialog/>
    <Notices/>
    <tooltips.Tooltips/>
  </main>
}

view Tip() {
  <p class="tip" role="status">
    if game.pace == :paused and not game.play.is_holed() {
      "The game is paused, but a tap is still a stroke."
    } else {
      "{coaching.tip(game.round.number(), game.play, game.preview, hints.best_shot)}"
    }
  </p>
}

view Menu() {
  <nav>
    <button
      class="ghost course"
      aria-label="Course {game.round.seed}"
      on.click={game.open_sheet(:courses)}
    >
      <Icon name={icons.land_plot}/>
      <span>"Course {game.round.seed}"</span>
    </button>
    <IconButton label="Scorecard" on.click={game.open_sheet(:round_card)}>
      <Icon name={icons.clipboard_list}/>
    </IconButton>
    <IconButton
      label={if sound.is_on { "Turn sound off" } else { "Turn sound on" }}
      on.click={sound.toggle()}
    >
      <Icon name={if sound.is_on { icons.volume_2 } else { icons.volume_x }}/>
    </IconButton>
    <IconButton label="How to play" on.click={game.open_sheet(:help)}>
      <Icon name={icons.circle_question_mark}/>
    </IconButton>
  </nav>
}

view Score() {
  <dl class="score">
    <div><dt>"Hole"</dt><dd>"{game.round.number()}"<small>"/{course.hole_count}"</small></dd></div>
    <div><dt>"Par"</dt><dd>"{course.par(game.round.number())}"</dd></div>
    <div><dt>"Strokes"</dt><dd>"{game.play.strokes()}"</dd></div>
    <div><dt>"Round"</dt><dd>{wording.over_par(game.round.over_par())}</dd></div>
  </dl>
}
