// How the player stands against the rival, on the main screen.
import ./game
import ./rules/rival { Opponent }
import ./wording

pub view Standing(opponent: Opponent) {
  live strokes = opponent.rival.play_of(game.round.number()).strokes()

  <dl class="standing">
    <div><dt>{opponent.name}</dt><dd>"{@strokes}"</dd></div>
    <div>
      <dt>"You're"</dt><dd class="lead">{wording.lead(rival.lead(game.round, opponent.rival))}</dd>
    </div>
  </dl>
}
