// Golf Among the Asteroids: a game of golf in which the ball is in orbit.
import widgets/tooltips
import ./coaching
import ./commands
import ./controls { Controls }
import ./game
import ./instruments { Instruments }
import ./rules/course
import ./sheets { Sheets }
import ./stage { Stage }
import ./wording

view Page() {
  <main class="game dark" on.keydown={commands.hear(event)}>
    <header>
      <h1>"Golf " <em>"among the"</em> " Asteroids"</h1>
      <Score/>
    </header>
    <Stage/>
    <footer>
      <p class="tip" role="status">{coaching.tip(game.play, game.preview)}</p>
      <Instruments/>
      <Controls/>
    </footer>
    <Sheets/>
    <tooltips.Tooltips/>
  </main>
}

view Score() {
  <dl class="score">
    <div><dt>"Hole"</dt><dd>"{game.round.number()}"<small>"/{course.hole_count}"</small></dd></div>
    <div><dt>"Par"</dt><dd>"{course.par(game.round.number())}"</dd></div>
    <div><dt>"Strokes"</dt><dd>"{game.play.strokes()}"</dd></div>
    <div><dt>"Round"</dt><dd>{wording.over_par(game.round.over_par())}</dd></div>
  </dl>
}
