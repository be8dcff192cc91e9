import test_tabs { BrowserTab, css, wait }
import ./opening {
  after_playing, cross_to_course_1, open_challenge, open_course, open_page, reopen, saved_text,
  with_saved,
}
import ./player { copied_by, reading, remove_round, standing, start_over, tap }
import ./rules/play { Play }
import ./rules/samples { a_with, a_with_late_presses, played, played_as, round_a }

with test_tabs

// These have 33, 34 and 35 strokes.
const better = a_with("54.388")
const tied = a_with("54.388.631")
const worse = a_with_late_presses(1)

// A round that ends as round A does, a tenth of a second before its last ball drops.
fn about_to_finish(text: Str) -> List<Play> {
  var plays = played_as(text)
  plays[5] = played(6, plays[5].arcs.map(arc => arc.tick), 3600)
  plays
}

fn open_with_best(best: Str?, plays: [Play], is_full: Bool = false) -> BrowserTab {
  stored = after_playing(plays) + [("best/1", best)]
  tab = open_page("/?course=2", stored: stored, is_full: is_full)
  cross_to_course_1(tab)
  tab
}

fn let_drop(tab: BrowserTab) {
  tab.press("p")
  wait(500ms)
}

// Expects the Courses sheet to show this best and to offer its link, or to have no best.
fn expect_best(tab: BrowserTab, best: Str?) {
  tab.click(css(".course"))
  if best is some(text) {
    strokes = text.split('.').list().size + 5
    expect tab.texts(css(".best span")) == ["Your best here is {strokes} strokes."]
    expect copied_by(tab, "Challenge a friend") == "/?course=1&beat={text}"
  } else {
    expect not tab.has_text(css("dialog"), "best") and not tab.is_visible("Challenge a friend")
  }

  tab.press("escape")
}

test "a round that was finished before bests were kept is the best, and outlasts starting over" {
  set_time_limit(5m)
  tab = open_with_best(none, played_as(round_a))
  expect_best(tab, round_a)
  expect standing(tab) == ""
  start_over(tab)
  expect standing(tab) == "Your best 3, You're Level"
  reopen(tab)
  expect reading(tab, "Hole") == "1/6" and standing(tab) == "Your best 3, You're Level"
  expect_best(tab, round_a)

  // It's the best of just that course.
  for label in ["Course 1", "Play today's"] { tab.click(label) }
  expect_best(tab, none)
  expect standing(tab) == ""
  tab.back()
  expect_best(tab, round_a)
}

test "as the last ball drops, a round is the best if it qualifies and has fewer strokes" {
  set_time_limit(5m)
  (before, text, after, verdict) = each<(Text?, Text, Text?, Text)>(
    (none, worse, worse, ""),
    (round_a, worse, round_a, "Lost by 1"),
    (round_a, tied, round_a, "Tied"),
    (round_a, round_a, round_a, "Tied"),
    (round_a, better, better, "Won by 1"),
    (none, a_with_late_presses(97), none, ""),
  )
  tab = open_with_best(before, about_to_finish(text))
  expect tab.stored(:local, "best/1") == before
  let_drop(tab)
  expect tab.stored(:local, "best/1") == after
  tab.click("Scorecard")
  expect tab.texts(css(".verdict")).join("") == verdict

  // Once it's loaded again, a round has a rival only if the best is another round.
  reopen(tab)
  expect (standing(tab) != "") == (after == round_a and text != round_a)
  expect tab.stored(:local, "round/1") == saved_text(played_as(text))
    and tab.is_visible("In the cup!")
  expect_best(tab, after)
}

test "a new best keeps its old rival until a restart, and is then the rival itself" {
  set_time_limit(5m)
  tab = open_with_best(round_a, about_to_finish(better))
  let_drop(tab)

  // Another tab's stroke on another course doesn't load this round.
  tap(open_course(2))
  expect standing(tab) == "Your best 9, You're 1 ahead"
  tab.press("r")
  tab.click("Restart it")
  expect standing(tab) == "Your best 9, You're Level"
  expect_best(tab, better)
}

test "a new best loses its old rival when it's loaded on coming back from another course" {
  set_time_limit(5m)
  tab = open_with_best(round_a, about_to_finish(better))
  let_drop(tab)
  for label in ["Course 1", "Play today's"] { tab.click(label) }
  tab.back()
  expect reading(tab, "Hole") == "6/6" and standing(tab) == ""
}

test "a friend's round is never the best, with or without one of the player's own" {
  set_time_limit(5m)
  is_finished = each(false, true)
  tab = open_challenge(better)
  tab.click("Play on")
  if is_finished { _ = with_saved(tab, played_as(worse)) }
  expect_best(tab, if is_finished { worse } else { none })
}

test "a damaged best is ignored, costs no saved round, and gives way to a real one" {
  set_time_limit(5m)
  plays = about_to_finish(worse)
  tab = open_with_best(each("[what", a_with("62.347")), plays)
  expect_best(tab, none)
  expect tab.stored(:local, "round/1") == saved_text(plays) and reading(tab, "Hole") == "6/6"
  let_drop(tab)
  expect_best(tab, worse)
}

test "if a tab finishes unaware that another has finished and started over, the better is kept" {
  set_time_limit(5m)
  (own, other) = each((worse, better), (better, round_a))
  tab = open_with_best(a_with_late_presses(2), about_to_finish(own))
  tab.store(:local, "best/1", other, is_heard: false)
  tab.store(:local, "round/1", saved_text([played(1, [], 0)]), is_heard: false)
  let_drop(tab)
  expect reading(tab, "Hole") == "1/6" and tab.stored(:local, "best/1") == better
  reopen(tab)
  expect standing(tab) == "Your best 2, You're Level"
  expect_best(tab, better)
}

test "a challenge takes the best's place as the rival, and no more" {
  set_time_limit(5m)
  tab = open_challenge(round_a)
  tab.store(:local, "best/1", better)
  tab.click("Play on")
  expect standing(tab) == "Friend 3, You're Level"
  expect_best(tab, better)
}

test "a tab takes another's better round, and puts its own back over a worse one" {
  set_time_limit(5m)
  tab = open_with_best(round_a, [played(1, [], 0)])
  tab.store(:local, "best/1", better)
  expect_best(tab, better)
  tab.store(:local, "best/1", worse)
  expect tab.stored(:local, "best/1") == better
}

test "two tabs whose balls drop together keep one best, which outlasts a restart in either" {
  set_time_limit(5m)
  tabs = [
    open_with_best(round_a, about_to_finish(better)),
    open_with_best(round_a, about_to_finish(better)),
  ]
  for tab in tabs { tab.press("p") }
  wait(500ms)
  start_over(tabs[1])
  for tab in tabs {
    expect reading(tab, "Hole") == "1/6"
    expect_best(tab, better)
  }
}

test "a best that there's no room for isn't lost to starting over, and is stored once there is" {
  set_time_limit(5m)
  plays = played_as(round_a)
  tab = open_with_best(none, plays, is_full: true)
  start_over(tab)
  expect tab.has_text(css("main"), "wouldn't store your best round")
  expect tab.stored(:local, "best/1") is none and tab.stored(:local, "round/1") == saved_text(plays)

  tab.set_storage_full(false)
  tab.press("space")
  expect tab.stored(:local, "best/1") == round_a
  expect tab.stored(:local, "round/1") == saved_text([played(1, [0], 0)])
}

// Removes course 1's round from course 2, without ever opening it.
fn remove_from_elsewhere(best: Str?, plays: [Play], is_full: Bool = false) -> BrowserTab {
  tab = open_course(2)
  tab.store(:local, "best/1", best)
  tab.store(:local, "round/1", saved_text(plays))
  tab.set_storage_full(is_full)
  remove_round(tab, 1)
  tab
}

test "removing a round keeps its course's best, even if it was the only copy of that" {
  set_time_limit(5m)
  (before, after) =
    each<(Text?, Text)>((none, round_a), (round_a, round_a), (worse, round_a), (tied, tied))
  tab = remove_from_elsewhere(before, played_as(round_a))
  expect tab.stored(:local, "round/1") == saved_text([played(1, [], 0)])
  expect tab.stored(:local, "best/1") == after

  // The course that's being played doesn't take it for its own.
  tab.press("escape")
  expect standing(tab) == "" and tab.stored(:local, "best/2") is none
  expect_best(tab, none)
}

test "a round isn't removed while there's no room for the best that it holds" {
  set_time_limit(5m)
  plays = played_as(round_a)
  tab = remove_from_elsewhere(none, plays, is_full: true)
  expect tab.has_text(css("main"), "wouldn't store your best on course 1")
  expect tab.is_visible("Course 1 · Hole 6 · 34 strokes")
  expect tab.stored(:local, "round/1") == saved_text(plays)
}
