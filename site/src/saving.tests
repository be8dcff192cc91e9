import json
import test_tabs { BrowserTab, becomes_true, css, role, wait }
import ./opening {
  Stored, open_course, open_saved, saved_text, storage_with, store_all, with_saved,
}
import ./player { Deed, look_up_rows, notices, reading, remove_round, rows, tap, unsaved }
import ./rules/caddie
import ./rules/play { Play }
import ./rules/samples { finished_holes, played, pressed_at, round_a, two_rounds }

with test_tabs

test "a reload goes on from the latest stroke, and doesn't undo a restart" {
  tab = open_course()
  wait(1s)
  tap(tab)
  tab.reload()
  expect reading(tab, "Strokes") == "1" and reading(tab, "Left alone") == "Orbits 26–61 m up"
  tab.press("r")
  tab.click("Restart it")
  tab.reload()
  expect reading(tab, "Strokes") == "0"
}

test "a reload remembers which hole the player is on" {
  tab = open_saved(finished_holes(1))
  wait(2s)
  tab.click("Next hole")
  tab.reload()
  expect tab.texts(css(".score dd")) == ["2/6", "5", "0", "E"]
}

test "the game can be played with storage that's damaged and full" {
  tab = open_course()
  tab.store(:local, each("round/1", "rounds"), "[what")
  tab.set_storage_full(true)
  tab.reload()
  tap(tab)
  expect reading(tab, "Strokes") == "1" and tab.has_text(css("main"), "couldn't be saved")
}

test "tabs on one course share its round, and leave another course's alone" {
  set_time_limit(120s)
  (first, second, elsewhere) = (open_course(), open_course(), open_course(2))
  for tab in [first, elsewhere, second, first] { tap(tab) }
  expect reading(first, "Strokes") == "3" and reading(second, "Strokes") == "3"
  elsewhere.reload()
  expect reading(elsewhere, "Strokes") == "1"
}

test "a tab whose ball is still in flight can't undo a hole that another has finished" {
  set_time_limit(120s)
  behind = open_saved([played(1, [62, 347, 820], 1000)])
  behind.hide()
  ahead = open_course()
  expect becomes_true(2s, () => ahead.is_visible("In the cup!"))
  behind.show()
  tap(behind)
  ahead.reload()
  expect reading(ahead, "Strokes") == "3" and ahead.is_visible("In the cup!")
}

test "a tab that was frozen can't erase the holes that another played meanwhile" {
  set_time_limit(120s)
  tab = open_course()
  tab.store(:local, "round/1", saved_text(finished_holes(3)), is_heard: false)
  tap(tab)
  tab.reload()
  expect reading(tab, "Hole") == "3/6"
}

// Points in a round of course 1, each with its scores and what its ball will do.
table Progress  | shown: Str {
  teed_up       | "1/6 3 0 E, Orbits 26 m up, moving"
  under_way     | "1/6 3 1 E, Orbits 26–61 m up, moving"
  about_to_drop | "1/6 3 3 E, In the cup, moving"
  holed         | "1/6 3 3 E, In the cup, still"
  on_next_hole  | "2/6 5 0 E, Orbits 26 m up, moving"
}

fn Progress.plays(self) -> List<Play> {
  match self {
    :teed_up => [played(1, [], 0)]
    :under_way => [played(1, [62], 62)]
    :about_to_drop => [played(1, [62, 347, 820], 1000)]
    :holed => finished_holes(1)
    :on_next_hole => finished_holes(1) + [played(2, [], 0)]
  }
}

fn shown_in(tab: BrowserTab) -> Text {
  ball = if reading(tab, "Speed") == "0 m/s" { "still" } else { "moving" }
  "{tab.texts(css(".score dd")).join(" ")}, {reading(tab, "Left alone")}, {ball}"
}

test "wherever a tab is in its round, it follows another to any later point" {
  set_time_limit(120s)
  start = each(0..Progress.all.size - 1)
  for later in Progress.all[start + 1..] {
    tab = open_saved(Progress.all[start].plays())
    tab.store(:local, "round/1", saved_text(later.plays()))
    expect shown_in(tab) == later.shown
    tab.close()
  }
}

test "whatever makes a tab save, it takes a round that it had missed, and leaves that as it is" {
  set_time_limit(120s)

  // A removal saves another course's round, so other_rounds.tests has that.
  deed = each(Deed.all.filter(it => it != :removal))
  for missed in [Progress.under_way, Progress.on_next_hole] {
    tab = open_saved([deed.start()])
    newest = saved_text(missed.plays())
    tab.store(:local, "round/1", newest, is_heard: false)
    deed.perform(tab)
    expect tab.stored(:local, "round/1") == newest and shown_in(tab) == missed.shown
    tab.close()
  }
}

test "a missed save of another course costs neither round anything" {
  set_time_limit(120s)
  tab = open_course(2)
  tab.store(:local, "round/1", saved_text(Progress.under_way.plays()), is_heard: false)
  tap(tab)
  tab.reload()
  expect reading(tab, "Strokes") == "1"
  tab.visit("/?course=1")
  expect shown_in(tab) == Progress.under_way.shown
}

test "strokes that were taken while storage was full are saved once there's room" {
  tab = open_course()
  for is_full in [false, true, true, false] {
    tab.set_storage_full(is_full)
    tap(tab)
  }

  expect tab.screen().split_text("couldn't be saved").list().size == 2
  tab.reload()
  expect reading(tab, "Strokes") == "4"
}

test "a hole that's in play is saved as it was at its latest stroke, whatever is looked at later" {
  tab = open_course()
  tap(tab)
  wait(1s)
  for label in ["Scorecard", "Play on"] { tab.click(label) }
  expect tab.stored(:local, "round/1") == saved_text([played(1, [0], 0)])
}

// Course 1's first hole finished in three, and its second with one press and its clock at `ticks`.
fn with_second_hole_at(ticks: Int) -> Stored {
  holes: List<Replay> = [
    Replay { presses: [62, 347, 820], ticks: 1064 },
    Replay { presses: [ticks], ticks },
  ]
  [("round/1", json.encode(holes))]
}

fn expect_second_hole(tab: BrowserTab, strokes: Str) {
  expect reading(tab, "Hole") == "2/6" and reading(tab, "Strokes") == strokes
  tab.click("Scorecard")
  expect tab.texts(css(".tile .strokes")) == ["3", strokes]
}

test "a saved hole whose clock is over 48 hours starts afresh, and the one before it is kept" {
  set_time_limit(120s)
  stored = with_second_hole_at(each(10_368_001, 1_000_000_000_000))
  expect_second_hole(open_course(stored: stored), "0")
}

test "a saved hole whose clock is just 48 hours comes back" {
  set_time_limit(5m)

  // It's too long to open with, so it comes as another tab's save.
  tab = open_course()
  store_all(tab, with_second_hole_at(10_368_000))
  expect_second_hole(tab, "1")
}

test "a hole that runs past 48 hours on the screen keeps the strokes that were saved before" {
  set_time_limit(5m)
  limit = 48 * 60 * 60 * 60
  var play = played(1, [62, 347], limit - 220)
  advice = caddie.advise(play.hole, play.ball) else panic("there's no advice")
  play.wait(advice.wait + advice.stretch.size / 2)
  play.press()
  expect play.ticks <= limit < play.ticks + play.preview().path.size - 1

  tab = with_saved(open_course(), [play])
  expect reading(tab, "Hole") == "1/6" and reading(tab, "Strokes") == "3"
  expect becomes_true(10s, () => tab.is_visible("In the cup!"))
  expect tab.stored(:local, "round/1") == saved_text([play])

  // These go to the next hole, restart it and take a stroke, each of which would save the long one.
  wait(2s)
  for key in ["enter", "r", "space"] {
    tab.press(key)
    expect tab.stored(:local, "round/1") == saved_text([play])
  }

  expect reading(tab, "Hole") == "2/6" and tab.has_text(css("main"), "can't be saved")
}

// As the version that kept every round under one key wrote them.
const old_rounds_text = `[[1,[{"presses":[62],"ticks":62}]],`
  + `[2,[{"presses":[156,446,947],"ticks":1256},{"presses":[42],"ticks":42}]],`
  + `[42,[{"presses":[192],"ticks":192}]]]`

const old_rounds: Stored = [("rounds", old_rounds_text)]

const row_of_42 = "Course 42 · Hole 1 · 1 stroke"
const row_of_2 = "Course 2 · Hole 2 · 4 strokes"

test "rounds that an earlier version saved open as they did, and one that's removed stays gone" {
  set_time_limit(5m)
  tab = open_course(stored: old_rounds)
  expect reading(tab, "Strokes") == "1" and look_up_rows(tab) == [row_of_42, row_of_2]
  remove_round(tab, 2)
  tab.reload()
  expect reading(tab, "Strokes") == "1" and look_up_rows(tab) == [row_of_42]

  tab.store(:local, "best/1", round_a)
  tab.click("Course 1")
  expect tab.texts(css(".best span")) == ["Your best here is 34 strokes."]
  tab.visit("/?course=2")
  expect reading(tab, "Hole") == "1/6" and reading(tab, "Strokes") == "0"
}

test "a tab that still runs the earlier version is followed, but can't undo a newer save" {
  set_time_limit(120s)
  tab = open_course(42, stored: old_rounds)
  tap(tab)
  tab.store(:local, "rounds", old_rounds_text.replace("[62]", "[0,62]"))
  expect reading(tab, "Strokes") == "2"
  expect look_up_rows(tab) == [row_of_2, "Course 1 · Hole 1 · 2 strokes"]
  tab.reload()
  expect reading(tab, "Strokes") == "2"
}

test "a damaged record costs no other course's round, and brings back no older one" {
  set_time_limit(120s)
  tab = open_course(stored: old_rounds)
  tap(tab)
  tab.store(:local, "round/2", `[{"presses":["x"],"ticks":0}]`)
  tab.reload()
  expect reading(tab, "Strokes") == "2" and look_up_rows(tab) == [row_of_42]
}

test "a round that there's no room for is still there on coming back from another course" {
  set_time_limit(120s)
  tab = open_course(stored: old_rounds)
  tab.set_storage_full(true)
  tap(tab)
  for target in ["Course 1", row_of_42] { tab.click(target) }
  tab.press("space")
  tab.back()
  expect reading(tab, "Strokes") == "2"
  expect look_up_rows(tab) == ["Course 42 · Hole 1 · 2 strokes", row_of_2]
}

test "if the old key can't be read, rounds under their own keys go on, and its text is left" {
  set_time_limit(120s)
  tab = open_course(42, stored: storage_with(two_rounds()) + [("rounds", "[what")])
  expect reading(tab, "Strokes") == "1" and notices(tab).is_empty()
  expect tab.texts(role(:alert)).is_empty()
  tab.press("space")
  tab.reload()
  expect reading(tab, "Strokes") == "2" and look_up_rows(tab) == [row_of_2]
  expect tab.stored(:local, "rounds") == "[what"
}

test "a removal that there's no room to store says so, and lasts only until a reload" {
  set_time_limit(120s)
  tab = open_course(stored: storage_with(two_rounds()))
  tab.set_storage_full(true)
  remove_round(tab, 2)
  expect rows(tab) == [row_of_42] and notices(tab) == [unsaved]
  tab.reload()
  expect look_up_rows(tab) == [row_of_42, row_of_2]
}

test "a round that there was no room for is stored at its own next save, and not at another's" {
  set_time_limit(120s)
  tab = open_course(stored: [("round/42", json.encode(pressed_at(192)))])
  tab.set_storage_full(true)
  tab.press("space")
  tab.set_storage_full(false)
  for target in ["Course 1", row_of_42] { tab.click(target) }
  tab.press("space")
  expect reading(tab, "Strokes") == "2" and tab.stored(:local, "round/1") is none
  tab.back()
  expect reading(tab, "Strokes") == "1"
  tab.press("space")
  tab.reload()
  expect reading(tab, "Strokes") == "2"
}
