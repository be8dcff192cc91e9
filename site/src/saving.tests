import test_tabs { becomes_true, css, wait }
import ./looking { played }
import ./player { open_course, open_saved, played_by_caddie, reading, saved_text, tap }

with test_tabs

test "a reload goes on from the latest stroke, and doesn't undo a restart" {
  tab = open_course()
  wait(1s)
  tap(tab)
  tab.reload()
  expect reading(tab, "Strokes") == "1" and reading(tab, "Left alone") == "Orbits 26–61 m up"
  tab.press("r")
  tab.reload()
  expect reading(tab, "Strokes") == "0"
}

test "a reload remembers which hole the player is on" {
  tab = open_saved(played_by_caddie(1))
  wait(2s)
  tab.click("Next hole")
  tab.reload()
  expect tab.texts(css(".score dd")) == ["2/6", "5", "0", "E"]
}

test "the game can be played with storage that's damaged and full" {
  tab = open_course()
  tab.store(:local, "rounds", "[what")
  tab.set_storage_full(true)
  tab.reload()
  tap(tab)
  expect reading(tab, "Strokes") == "1"
}

test "tabs on one course share its round, and leave another course's alone" {
  set_time_limit(120s)
  (first, second, elsewhere) = (open_course(), open_course(), open_course(2))
  for tab in [first, elsewhere, second, first] { tap(tab) }
  expect reading(first, "Strokes") == "3" and reading(second, "Strokes") == "3"
  elsewhere.reload()
  expect reading(elsewhere, "Strokes") == "1"
}

test "a tab whose ball is still in flight can't undo a hole that another has finished" {
  set_time_limit(120s)
  behind = open_saved([played(1, [62, 347, 820], 1000)])
  behind.hide()
  ahead = open_course()
  expect becomes_true(2s, () => ahead.is_visible("In the cup!"))
  behind.show()
  tap(behind)
  ahead.reload()
  expect reading(ahead, "Strokes") == "3" and ahead.is_visible("In the cup!")
}

test "a tab that was frozen can't erase the holes that another played meanwhile" {
  set_time_limit(120s)
  tab = open_course()
  tab.store(:local, "rounds", saved_text(played_by_caddie(3)), is_heard: false)
  tap(tab)
  tab.reload()
  expect reading(tab, "Hole") == "3/6"
}
