// How the player stands against the rival, on the main screen.
import icons { Icon }
import ./controls { IconButton }
import ./game
import ./rivalry
import ./rules/rival { Opponent }
import ./wording

pub view Standing(opponent: Opponent) {
  live strokes = opponent.rival.play_of(game.round.number()).strokes()
  live lead = rival.lead(game.round, opponent.rival)

  <div class="standing">
    <IconButton
      label="Ghost"
      aria-pressed={rivalry.is_ghost_shown}
      on.click={rivalry.toggle_ghost()}
    >
      <Icon name={icons.ghost}/>
    </IconButton>
    <dl>
      <div><dt>{opponent.name}</dt><dd>"{@strokes}"</dd></div>
      <div><dt>"You're"</dt><dd class="lead">{wording.lead(@lead)}</dd></div>
    </dl>
  </div>
}
