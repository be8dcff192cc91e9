// The card for a whole round, with a small chart of each hole.
import browser
import ./courses { ChallengeFriend, CopyLink, NewCourse }
import ./draw/poster
import ./draw/shapes
import ./game
import ./hole_card { Chart }
import ./notifying
import ./rivalry
import ./rules/course { HoleNumber, hole_count }
import ./rules/rival
import ./wording

pub view RoundCard() {
  <hgroup>
    <p>{wording.round_facts(game.round) + wording.rival_on_round(rivalry.opponent)}</p>
    <h2>
      {wording.round_title(game.round)}
      if wording.verdict(game.round, rivalry.opponent) is some(verdict) {
        " · "
        <span class="verdict">{verdict}</span>
      }
    </h2>
  </hgroup>
  if wording.why_no_challenge(game.round) is some(reason) { <p class="reason">{reason}</p> }
  <div class="holes">
    for number in 1..=hole_count { <Tile number={number}/> }
  </div>
  <footer>
    <button on.click={await save_picture()}>"Save as a picture"</button>
    <CopyLink/>
    if rival.of_round(game.round) is some(finished) { <ChallengeFriend to_beat={finished}/> }
    if game.round.is_over() {
      <NewCourse/>
    } else {
      <button class="primary" on.click={game.next_hole()}>"Play on"</button>
    }
  </footer>
}

view Tile(number: HoleNumber) {
  live play = game.round.play_of(number)
  live par = course.par(number)

  <button
    class="plain tile"
    disabled={@play is none}
    on.click={game.open_sheet(:hole_card(number))}
  >
    <span>
      <strong>"Hole {number} "</strong>
      <small>"Par {@par}{wording.rival_on_hole(number, rivalry.opponent)}"</small>
    </span>
    if @play is some(play) {
      <span
        class="strokes"
        class.unfinished={not play.is_holed()}
        class.under={play.is_holed() and play.strokes() < @par}
        class.over={play.is_holed() and play.strokes() > @par}
      >
        "{play.strokes()}"
      </span>
      <div class="picture"><Chart play={play}/></div>
    } else {
      <div class="picture"></div>
    }
  </button>
}

fn save_picture() {
  canvas = document.create_element("canvas")
  poster.draw(shapes.prepare(canvas, poster.size, 2.0), game.round, rivalry.opponent)
  match await canvas.blob("image/png") {
    some(picture) =>
      Files.download(File([picture], "golf-course-{game.round.seed}.png", type: "image/png"))
    none => notifying.show("This browser wouldn't make the picture.", kind: :error)
  }
}
