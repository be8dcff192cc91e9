// Keeps the player's round on each course in the browser. A tab hears of another's save only later,
// so each course has a key of its own, and no save can undo one on another course.
import json
import storage
import ./best { Best }
import ./notifying
import ./rules/course { Seed }
import ./rules/replay { Replay }
import ./rules/round { Round }
import ./rules/shelf { Shelf, Summary }

const key_prefix = "round/"

// Earlier versions kept all the rounds here. It's never written now, and counts only for a course
// that has no key of its own.
live in_old_key = storage.slot("rounds", Shelf(), on.outside_change: catch_up())
live other_tabs = storage.watch(key_prefix, on.outside_change: catch_up())

// The rounds that the browser held when this tab last read or wrote.
var in_browser = read_browser()

// The rounds that this tab goes by. They're the same, but for any changes that the browser wouldn't
// store, which a reload loses.
var in_tab = @in_browser

fn read_browser() -> Shelf {
  var found = @in_old_key.value
  for key in Storage.keys(:local) {
    number = key.strip_prefix(key_prefix)?.to_int() else continue
    text = Storage.get(:local, key) else continue

    // A damaged record counts as none, and doesn't bring back the older one that it replaced.
    match json.try_decode<List<Replay>>(text) {
      some(holes) => found[number] = holes
      none => _ = found.swap_remove(number)
    }
  }

  found
}

fn catch_up() {
  now = read_browser()
  @in_tab = shelf.caught_up(@in_tab, @in_browser, now)
  @in_browser = now
}

pub fn load(seed: Seed) -> Round { replay.resume(seed, @in_tab.get(seed) else []) }

pub fn others(current: Seed) -> List<Summary> { shelf.others(@in_tab, current) }

pub fn record_of(seed: Seed) -> List<Replay>? { @in_tab.get(seed) }

// This is for a course other than the one that's being played.
pub fn remove(seed: Seed, agreed: List<Replay>) {
  // It writes to no key but this course's own.
  claim before Storage.set(_, key, _) { key == "round/{seed}" }
  claim before Storage.set_if_unchanged(_, key, _, _) { key == "best/{seed}" }

  // The saved round may be the only copy of its course's best.
  if best.may_lack(seed, agreed) {
    var its_best = Best(seed)
    its_best.take_in(load(seed))
    if its_best.is_only_in_tab() {
      notifying.show(
        "This browser wouldn't store your best on course {seed}, so that round is kept."
      )
      return
    }
  }

  catch_up()
  shelf.erase(edit @in_tab, seed, agreed)
  write_browser(seed)
}

// Whether the round has just the strokes that are saved for its course, and has run at least as
// long. The strokes alone don't say whether the ball has dropped.
pub fn agrees_with(round: Round) -> Bool {
  saved = @in_tab.get(round.seed) else return true
  saved.map(hole => hole.presses) == replay.of_round(round).map(hole => hole.presses)
    and saved[saved.size - 1].ticks <= round.play.ticks
}

// A frozen tab can miss another's save. Then that round is kept, and this one isn't saved.
pub fn save(round: Round) {
  // It writes to no key but this course's own.
  claim before Storage.set(_, key, _) { key == "round/{round.seed}" }
  claim before Storage.set_if_unchanged(_, key, _, _) { key == "best/{round.seed}" }

  // Until a best has been stored, the saved round may be the only copy of it.
  best.update(round)
  if best.is_only_in_tab() and not best.is_set_by(round) {
    notifying.show("This browser wouldn't store your best round, so further play can't be saved.")
    return
  }

  (seed, holes) = (round.seed, replay.of_round(round))

  // Such a record would be taken for damaged, so the last good one is left in place.
  if holes.any(hole => hole.ticks > replay.most_saved_ticks) {
    notifying.show("A hole has run for over 48 hours, so further play can't be saved.")
    return
  }

  known = copy @in_tab.get(seed)
  catch_up()
  if @in_tab.has(seed) and @in_tab.get(seed) != known { return }
  @in_tab[seed] = holes
  write_browser(seed)
}

fn write_browser(seed: Seed) {
  holes = @in_tab.get(seed) else return
  if @in_browser.get(seed) == holes { return }
  if Storage.set(:local, "{key_prefix}{seed}", json.encode(holes)) {
    @in_browser[seed] = holes
  } else {
    report_failure()
  }
}

// Every stroke may fail, so if the player closes this, it stays away for the rest of its time.
action report_failure() {
  skip if running

  notifying.show_unsaved()
  await sleep(notifying.usual_time)
}
