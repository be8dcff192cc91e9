// The sheet for choosing a course.
import ./address
import ./best
import ./game
import ./notifying
import ./other_rounds { OtherRounds }
import ./rules/course { Seed }
import ./rules/rival { Rival }

pub view Courses() {
  var wanted: Seed? = none
  var today = address.seed_for_today()

  // Waiting for a frame lets a hidden tab rest.
  task watch_date {
    loop {
      await sleep(1s)
      _ = await Window.next_frame()
      @today = address.seed_for_today()
    }
  }

  <hgroup>
    <p>
      if address.seed == @today { "Today's course" } else { "You're playing" }
    </p>
    <h2 id="this-course" tabindex="-1">"Course {address.seed}"</h2>
  </hgroup>
  <p>"Each number is a course of six holes, the same for everyone. Your round on each is kept."</p>
  if best.kept is some(to_beat) {
    <p class="row best">
      <span>"Your best here is " <strong>"{to_beat.strokes()}"</strong> " strokes."</span>
      <ChallengeFriend to_beat={to_beat}/>
    </p>
  }
  <form class="row" on.submit={if @wanted is some(seed) { visit(seed) }}>
    <input
      aria-label="Course number"
      placeholder="Course number"
      inputmode="numeric"
      value={edit @wanted}
    />
    <button disabled={@wanted is none}>"Play it"</button>
  </form>
  <footer>
    <StartOver/>
    <CopyLink/>
    <button
      disabled={address.seed == @today and address.challenge is none}
      on.click={visit(@today)}
    >
      "Play today's"
    </button>
    <NewCourse/>
  </footer>

  // It comes last, so that neither a finger nor Tab has to pass its rows to reach anything else.
  <OtherRounds on.choose={visit(value)}/>
}

pub view StartOver() {
  <button disabled={game.round.strokes() == 0} on.click={game.ask_to_restart_round()}>
    "Start this one over"
  </button>
}

pub view CopyLink() {
  <button on.click={copy_link(address.link(), "The link to this course is copied.")}>
    "Copy link"
  </button>
}

pub view ChallengeFriend(to_beat: Rival) {
  <button
    on.click={copy_link(address.challenge_link(to_beat), "The link to your challenge is copied.")}
  >
    "Challenge a friend"
  </button>
}

// The number is kept short, so that it's easy to tell someone.
pub view NewCourse() {
  <button class="primary" on.click={visit(1 + Random.below(99_999))}>"New course"</button>
}

fn visit(seed: Seed) {
  address.go_to(seed)
  game.close_sheet()
}

action copy_link(link: Text, notice: Text) {
  skip if running

  if await Clipboard.write(link) {
    notifying.show(notice, kind: :success)
  } else {
    notifying.show_uncopied(link)
  }
}
