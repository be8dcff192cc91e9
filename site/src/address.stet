// The page's address names the course, so a link gives a friend the same six holes. It may also
// carry a round to beat.
import browser
import locale
import router
import worker
import ./notifying
import ./rules/course { Seed }
import ./rules/rival { Rival }
import ./rules/round { Round }
import ./saving

const day_key = "day"

var kept_round = round_in_play()

// With no course in the address, the page has that of the day on which it was opened.
var first_day = @kept_round?.seed else seed_for_today()

pub live seed = named_seed() else @first_day

fn named_seed() -> Seed? { Seed.of(try router.query("course")?.to_int()) }

live is_course_bad = router.query("course") is not none and named_seed() is none

task report_bad_course {
  run while @is_course_bad

  opened = if @seed == seed_for_today() { "today's course" } else { "the round that you were on" }
  await warn("The address has a bad course number, so this is {opened}.")
}

// The round that the address gives to beat, once it has been played through.
pub var challenge: Rival? = none
pub var is_checking_challenge = false

task check_challenge {
  restart on named_seed(), router.query("beat")

  @challenge = none
  @is_checking_challenge = false
  text = router.query("beat") else return
  if named_seed() is some(number) {
    @is_checking_challenge = true

    // A link may have six hours of play in it. So the page finishes opening first, and the work is
    // kept off its thread if it can be.
    await sleep(1ms)
    checked = await worker.run(() => rival.of_text(number, text))
    @challenge = checked else rival.of_text(number, text)
    @is_checking_challenge = false
  }

  if @challenge is none {
    await warn("This challenge's link is damaged, so the course opens without it.")
  }
}

// A link may be opened in a tab that's behind another, so this waits until it can be seen.
fn warn(text: Str) {
  if not Window.is_visible() { _ = await Window.next_frame() }
  notifying.show(text, kind: :warning, duration: 10s)
}

// The round that the page opens on. Loading one is slow, so the kept one isn't loaded twice.
pub fn first_round() -> Round {
  if @kept_round is some(round) and round.seed == @seed { round } else { saving.load(@seed) }
}

// Each tab has its own session storage, so a new one finds nothing there.
task remember_day {
  run while named_seed() is none

  _ = Storage.set(:session, day_key, "{@first_day}")
}

// The earlier day's round that this tab had before a reload, if it's still in play.
fn round_in_play() -> Round? {
  day = try Seed.of(try Storage.get(:session, day_key)?.to_int())
  if day == seed_for_today() or is_new_visit() { return none }
  round = saving.load(day)
  if round.strokes() > 0 and not round.is_over() { round } else { none }
}

// Whether the page was reached by a bookmark or a link, which may open in a tab that's been used.
fn is_new_visit() -> Bool {
  entries = window.performance.get_entries_by_type("navigation")
  entries.any(entry => entry.as<PerformanceNavigationTiming>()?.type == :navigate)
}

// A day's course has its date as its number.
pub fn seed_for_today() -> Seed {
  date = locale.local_date(Clock.now()) else return 1
  Seed.of(Int(date.year) * 10_000 + Int(date.month) * 100 + Int(date.day)) else 1
}

pub fn go_to(seed: Seed) { router.push("?course={seed}") }

// It always names the course, since the friend may open it on another day.
pub fn link() -> Text {
  "{window.location.origin}{window.location.pathname}?course={@seed}"
}

pub fn challenge_link(to_beat: Rival) -> Text { "{link()}&beat={to_beat.text()}" }
