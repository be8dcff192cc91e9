// The readings under the hole, which are also the key to its lines.
import ./game
import ./wording

pub view Instruments() {
  live puller = game.hole.owner(game.ball_position()).map(index => game.hole.rocks[index].name)

  <dl>
    <div><dt>"Pulled by"</dt><dd>{unless_holed(@puller else "Nothing")}</dd></div>
    <div class="speed"><dt>"Speed"</dt><dd>"{game.play.ball.speed().to_fixed(0)} m/s"</dd></div>
    <div class="path">
      <dt class="dotted">"Left alone"</dt>
      <dd>{wording.outcome(game.hole, game.preview)}</dd>
    </div>
    <div class="path">
      <dt class="solid">"If you tap"</dt>
      <dd>{unless_holed(wording.outcome(game.hole, game.preview_of_press))}</dd>
    </div>
  </dl>
}

// Nothing pulls a ball that's in the cup, and it can't be hit.
fn unless_holed(reading: Str) -> Text {
  if game.play.is_holed() { "—" } else { reading }
}
