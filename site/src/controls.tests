import test_tabs { css, wait }
import ./opening { open_course, open_saved }
import ./player { reading, restart_hole, tap }
import ./rules/ball { Motion }
import ./rules/course
import ./rules/play { Play }
import ./rules/samples { finished_holes, played }

with test_tabs

test "a held key is one stroke, even while the Stroke button has the focus" {
  tab = open_course()
  tab.press("space")
  tab.click("Stroke")
  expect reading(tab, "Strokes") == "2"

  key = each("space", "enter")
  tab.key_down(key)
  for _ in 0..3 { tab.key_repeat(key) }
  tab.key_up(key)
  expect reading(tab, "Strokes") == "3"
}

test "Space is a stroke, and doesn't press the button that was last clicked" {
  tab = open_course()
  tap(tab)
  restart_hole(tab)
  expect reading(tab, "Strokes") == "0" and reading(tab, "Speed") == "96 m/s"
  tab.press("space")
  expect reading(tab, "Strokes") == "1"
}

test "the pace sets how far the ball gets in a second" {
  set_time_limit(120s)
  (label, ticks) =
    each(("Pause", 0), ("Slow motion", 15), ("Normal speed", 60), ("Fast forward", 180))
  tab = open_course()
  wait(200ms)
  tab.click(label)
  tap(tab)
  wait(1s)

  var model = Play(course.lay_out(1, 1))
  model.press()
  model.wait(ticks)
  speed = reading(tab, "Speed").cut(' ').0.to_float() else panic("the speed isn't a number")
  expect (speed - model.ball.speed()).abs() < 1.2
  expect tab.attribute(label, "aria-pressed") == "true"
}

test "a pace's key turns it on, and then off" {
  tab = open_course()
  for (key, label) in [("p", "Pause"), ("s", "Slow motion"), ("f", "Fast forward")] {
    tab.press(key)
    expect tab.attribute(label, "aria-pressed") == "true"
    tab.press(key)
    expect tab.attribute("Normal speed", "aria-pressed") == "true"
  }
}

test "the ball waits while the tab is hidden" {
  tab = open_course()
  wait(200ms)
  for _ in 0..3 { tap(tab) }
  tab.hide()
  wait(1m)
  tab.show()
  wait(200ms)
  expect reading(tab, "Left alone") == "Out of bounds"
}

test "a paused game says so, and still takes strokes" {
  tab = open_course()
  tab.press("p")
  expect tab.is_visible("The game is paused, but a tap is still a stroke.")
  tap(tab)
  expect reading(tab, "Strokes") == "1"
}

test "pausing once the ball has dropped doesn't hide that it's in the cup" {
  tab = open_saved(finished_holes(1))
  tab.press("p")
  expect tab.is_visible("In the cup!")
}

test "whatever the ball is doing, a paused game says that a tap is a stroke just when it is" {
  set_time_limit(120s)
  motion = each(Motion.flying, Motion.rolling, Motion.rising(0), Motion.holed)
  var play = if motion == :holed { finished_holes(1)[0] } else { played(1, [62, 347], 347) }
  while play.ball.motion != motion { play.advance() }
  tab = open_saved([play])
  tab.press("p")
  promised = if tab.has_text(css(".tip"), "a tap is still a stroke") { 1 } else { 0 }
  tap(tab)
  expect reading(tab, "Strokes") == "{play.strokes() + promised}"
}
