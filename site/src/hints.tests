import json
import test_tabs { becomes_true, css, wait }
import ./looking { Canvas }
import ./opening { open_course, open_saved, saved_text }
import ./player { follow_caddie, is_time_to_tap, reading }
import ./rules/course
import ./rules/play { Play }
import ./rules/replay { Replay }
import ./rules/samples { finished_holes, played }

with test_tabs

test "a player who taps on the gold makes par" {
  set_time_limit(120s)
  tab = open_course()
  follow_caddie(tab)
  follow_caddie(tab)
  expect tab.is_visible("Good shot. It will land on Icarus.")
  expect reading(tab, "Pulled by") == "Didymos"
  expect becomes_true(10s, () => tab.is_visible("Icarus is teeing you up."))
  expect reading(tab, "Pulled by") == "Icarus"
  follow_caddie(tab)
  expect reading(tab, "Left alone") == "In the cup"
  expect becomes_true(15s, () => tab.is_visible("In the cup!"))
  tab.press("space")
  expect tab.texts(css(".score dd")) == ["1/6", "3", "3", "E"]
  wait(2s)
  tab.click("Next hole")
  expect tab.texts(css(".score dd")) == ["2/6", "5", "0", "E"]
}

test "a caddie who's been sent away gives no sign" {
  tab = open_course()
  tab.click("Caddie")
  expect not becomes_true(5s, () => is_time_to_tap(tab))
  tab.press("c")
  expect becomes_true(5s, () => is_time_to_tap(tab))
}

test "the caddie steps back after the first hole, and can be called again" {
  tab = open_saved(finished_holes(1))
  wait(2s)
  tab.click("Next hole")
  expect tab.has_text(css(".tip"), "The caddie is there if you want a hint.")
  expect not becomes_true(5s, () => is_time_to_tap(tab))
  tab.click("Caddie")
  expect becomes_true(5s, () => is_time_to_tap(tab))
}

test "Stroke isn't lit at a tick that goes out of bounds, though it is at those nearby" {
  set_time_limit(5m)
  (seed, holes) = each<(Int, List<Replay>)>(
    (21, [Replay { presses: [54], ticks: 54 }]),
    (
      20270325,
      [Replay { presses: [54, 407, 993], ticks: 2000 }, Replay { presses: [245], ticks: 245 }],
    ),
  )
  tab = open_course(seed)
  tab.store(:local, "round/{seed}", json.encode(holes))
  if holes.size > 1 { tab.click("Caddie") }

  // These are the ticks from 395 to 425, or from 540 to 570.
  wait(if seed == 21 { 5700ms } else { 4900ms })
  tab.set_frame_rate(60)
  var seen = Set<(Bool, Bool)>()
  for _ in 0..32 {
    seen.add((is_time_to_tap(tab), reading(tab, "If you tap") == "Out of bounds"))
    wait(16ms)
  }

  expect seen.has((true, false)) and seen.has((false, true)) and not seen.has((true, true))
}

test "the gold is drawn up to its last good tick, and not over the bad ones just after it" {
  set_time_limit(120s)
  var play = Play(course.lay_out(21, 1))
  play.wait(54)
  play.press()
  tab = open_course(21)
  tab.press("p")
  tab.store(:local, "round/21", saved_text([play]))
  tab.resize(1280, 800, pixel_ratio: 3.0)
  wait(200ms)

  (canvas, rock) = (Canvas(tab, ".action", play), play.hole.rocks[0].center)
  for (tick, is_gold) in [(407, true), (409, false), (410, false)] {
    play.wait(tick - play.ticks)

    // The preview's dots run along the middle of the gold, and the thin line is outside it.
    color = canvas.color_at(play.ball.position + (rock - play.ball.position).with_length(3.0))
    expect (color.r > 200 and color.b < 100) == is_gold
  }
}

test "the caddie looks again if another tab's round has as many strokes, but at other ticks" {
  set_time_limit(120s)
  tab = open_saved([played(1, [62], 62)])
  tab.store(:local, "round/1", saved_text([played(1, [30], 30)]))
  model = played(1, [30], 30)
  stretch = caddie.advise(model.hole, model.ball)?.stretch else panic("there's no advice")
  tab.press("p")
  wait(200ms)
  middle = stretch[stretch.size / 2]
  color = Canvas(tab, ".action", model)
    .color_at(middle.position + middle.velocity.turned().with_length(3.0))
  expect color.r > 200 and color.b < 100
}
