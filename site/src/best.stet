// Keeps the player's best round on each course in the browser, as the text of its link. Each has a
// key of its own, so damage to one costs no other, and no saved round.
import storage
import ./rules/course { Seed, hole_count }
import ./rules/hole { Hole }
import ./rules/replay { Replay }
import ./rules/rival { Rival }
import ./rules/round { Round }

const key_prefix = "best/"

// What this tab knows of one course's best. `in_browser` is the text that was stored when it last
// read or wrote. `in_tab` is the best round that it has seen, which the browser may have refused.
pub type Best { seed: Seed, in_browser: Text? = none, in_tab: Rival? = none }

// That of the course that's being played.
var current: Best? = none
pub live kept = @current?.in_tab

// If two tabs store a best at the same moment, the one with the better puts it back.
live other_tabs =
  storage.watch(key_prefix, on.outside_change: if edit @current is some(best) { best.sync([]) })

// Finds and stores the best for the round that's being played, which may be that round itself.
pub fn update(round: Round) {
  if @current?.seed != round.seed { @current = Best(round.seed) }

  // Most strokes bring nothing new, and any edit has `kept` worked out again, which is slow.
  if not round.is_over() and @current is some(best) and best.is_in_step() { return }
  if edit @current is some(best) { best.take_in(round) }
}

// Whether the course that's being played has a best that the browser wouldn't store.
pub fn is_only_in_tab() -> Bool { @current is some(best) and best.is_only_in_tab() }

pub fn is_set_by(round: Round) -> Bool { @kept is some(best) and best.is_same_as(round) }

// Whether a saved round could be a best that isn't stored. This doesn't play it through.
pub fn may_lack(seed: Seed, holes: [Replay]) -> Bool {
  holes.size >= hole_count and Storage.get(:local, key_of(seed)) != rival.text_of(holes)
}

fn key_of(seed: Seed) -> Text { "{key_prefix}{seed}" }

// It knows nothing until it takes in a round.
pub fn Best.new(seed: Seed) -> Best { Best { seed } }

pub fn Best.is_only_in_tab(self) -> Bool { @in_tab is some(own) and own.text() != @in_browser }

// Whether the browser has just what this tab knows, so that there's nothing to read or write.
fn Best.is_in_step(self) -> Bool { not @has_missed_a_write() and not @is_only_in_tab() }

fn Best.has_missed_a_write(self) -> Bool { Storage.get(:local, key_of(@seed)) != @in_browser }

// Compares a round on this course with the best so far, and stores the better.
pub fn Best.take_in(edit self, round: Round) {
  if rival.of_round(round) is some(finished) { @in_tab = rival.better(@in_tab, finished) }
  @sync(round.earlier.map(play => play.hole) + [round.play.hole])
}

// A tab may have missed another's best, so it reads before it writes. It goes round again if
// another tab writes in between.
fn Best.sync(edit self, laid_out: [Hole]) {
  loop {
    @read_browser(laid_out)
    @write_browser()
    if not @is_only_in_tab() or not @has_missed_a_write() { return }
  }
}

// Checking a text means playing it through, so that's done only when it has changed. A damaged best
// counts as none, and a stored one wins a tie.
fn Best.read_browser(edit self, laid_out: [Hole]) {
  text = Storage.get(:local, key_of(@seed))
  if text == @in_browser { return }
  @in_tab = rival.better(rival.of_text(@seed, text else "", laid_out: laid_out), @in_tab)
  @in_browser = text
}

fn Best.write_browser(edit self) {
  text = @in_tab?.text() else return
  if text != @in_browser and Storage.set_if_unchanged(:local, key_of(@seed), @in_browser, text) {
    @in_browser = text
  }
}
