// Keeps the player's round on each course in the browser. A tab hears of another's save only later,
// so each course has a key of its own, and no save can undo one on another course.
import json
import storage
import ./best
import ./notifying
import ./rules/course { Seed }
import ./rules/replay { Replay }
import ./rules/round { Round }
import ./rules/shelf { Shelf, Summary }

const key_prefix = "round/"

// Earlier versions kept all the rounds here. It's never written now, and counts only for a course
// that has no key of its own.
live old_rounds = storage.slot("rounds", Shelf(), on.outside_change: catch_up())
live other_tabs = storage.watch(key_prefix, on.outside_change: catch_up())

// What the browser held when this tab last looked or saved.
var stored = read_rounds()

// The same, but with any of this tab's changes that the browser wouldn't store.
var rounds = @stored

fn read_rounds() -> Shelf {
  var found = @old_rounds.value
  for key in Storage.keys(:local) {
    number = key.strip_prefix(key_prefix)?.to_int() else continue
    text = Storage.get(:local, key) else continue

    // A damaged record counts as none, and doesn't bring back the older one that it replaced.
    match json.try_decode<List<Replay>>(text) {
      some(holes) => found[number] = holes
      none => _ = found.swap_remove(number)
    }
  }

  found
}

fn catch_up() {
  now = read_rounds()
  @rounds = shelf.caught_up(@rounds, @stored, now)
  @stored = now
}

pub fn load(seed: Seed) -> Round { replay.resume(seed, @rounds.get(seed) else []) }

pub fn others(current: Seed) -> List<Summary> { shelf.others(@rounds, current) }

pub fn record_of(seed: Seed) -> List<Replay>? { @rounds.get(seed) }

// This is for a course other than the one that's being played.
pub fn remove(seed: Seed, agreed: List<Replay>) {
  // It writes to no key but this course's own.
  claim before Storage.set(_, key, _) { key == "round/{seed}" }
  claim before Storage.set_if_unchanged(_, key, _, _) { key == "best/{seed}" }

  // The saved round may be the only copy of its course's best.
  if best.may_lack(seed, agreed) and not best.update_other(load(seed)) {
    notifying.show("This browser wouldn't store your best on course {seed}, so that round is kept.")
    return
  }

  catch_up()
  shelf.erase(edit @rounds, seed, agreed)
  store(seed)
}

// Whether the round has just the strokes that are saved for its course, and has run at least as
// long. The strokes alone don't say whether the ball has dropped.
pub fn agrees_with(round: Round) -> Bool {
  saved = @rounds.get(round.seed) else return true
  saved.map(hole => hole.presses) == replay.of_round(round).map(hole => hole.presses)
    and saved[saved.size - 1].ticks <= round.play.ticks
}

// A frozen tab can miss another's save. Then that round is kept, and this one isn't saved.
pub fn save(round: Round) {
  // It writes to no key but this course's own.
  claim before Storage.set(_, key, _) { key == "round/{round.seed}" }
  claim before Storage.set_if_unchanged(_, key, _, _) { key == "best/{round.seed}" }

  // Until a best has been stored, the saved round may be the only copy of it.
  if not best.update(round) and not best.is_set_by(round) {
    notifying.show("This browser wouldn't store your best round, so further play can't be saved.")
    return
  }

  (seed, holes) = (round.seed, replay.of_round(round))

  // Such a record would be taken for damaged, so the last good one is left in place.
  if holes.any(hole => hole.ticks > replay.most_ticks) {
    notifying.show("A hole has run for over 48 hours, so further play can't be saved.")
    return
  }

  known = copy @rounds.get(seed)
  catch_up()
  if @rounds.has(seed) and @rounds.get(seed) != known { return }
  @rounds[seed] = holes
  store(seed)
}

fn store(seed: Seed) {
  holes = @rounds.get(seed) else return
  if @stored.get(seed) == holes { return }
  if Storage.set(:local, "{key_prefix}{seed}", json.encode(holes)) {
    @stored[seed] = holes
  } else {
    report_failure()
  }
}

// Every stroke may fail, so if the player closes this, it stays away for the rest of its time.
action report_failure() {
  skip if running

  notifying.show_unsaved()
  await sleep(notifying.usual_time)
}
