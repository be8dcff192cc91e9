// Golf Among the Asteroids: a game of golf in which the ball is in orbit.
import widgets/tooltips
import ./coaching
import ./commands
import ./controls { Controls }
import ./game
import ./instruments { Instruments }
import ./stage { Stage }

view Page() {
  <main class="game dark" on.keydown={commands.hear(event)}>
    <header>
      <h1>"Golf " <em>"among the"</em> " Asteroids"</h1>
      <dl class="score"><div><dt>"Strokes"</dt><dd>"{game.play.strokes()}"</dd></div></dl>
    </header>
    <Stage/>
    <footer>
      <p class="tip" role="status">{coaching.tip(game.play, game.preview)}</p>
      <Instruments/>
      <Controls/>
    </footer>
    <tooltips.Tooltips/>
  </main>
}
