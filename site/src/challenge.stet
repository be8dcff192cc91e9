// The sheet that a friend's challenge opens with.
import ./address
import ./courses { StartOver }
import ./game

pub view Challenge() {
  live strokes = game.round.strokes()

  <hgroup class="challenge">
    <p>"A friend's challenge · Course {address.seed}"</p>
    <h2 aria-live="polite">
      match address.challenge {
        some(to_beat) => "The score to beat is {to_beat.strokes()}"
        none => "Checking the link…"
      }
    </h2>
  </hgroup>
  <p>"Your friend's ball plays beside yours, as a ghost."</p>
  if @strokes > 0 {
    <p>"Your own round here is kept, with its {@strokes.with_noun("stroke", "strokes")}."</p>
  }
  <footer>
    if @strokes > 0 { <StartOver/> }
    <button class="primary" autofocus on.click={game.close_sheet()}>"Play on"</button>
  </footer>
}
