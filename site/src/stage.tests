import test_tabs { BrowserTab, TestColor, becomes_true, css, wait }
import ./looking { Canvas, open_paused }
import ./opening { open_course }
import ./player { follow_caddie, reading, tap }
import ./rules/caddie
import ./rules/course
import ./rules/play { Play }
import ./rules/samples { played }
import ./rules/vector { Vector }

with test_tabs

test "each press on the hole is one stroke of 12 m/s, by mouse or by finger" {
  tab = open_course()
  expect reading(tab, "Strokes") == "0" and reading(tab, "Speed") == "96 m/s"
  tap(tab)
  expect reading(tab, "Strokes") == "1" and reading(tab, "Speed") == "108 m/s"
  tab.tap(css(".stage"))
  expect reading(tab, "Strokes") == "2"
}

test "holding or dragging adds no more strokes, and the other button adds none" {
  tab = open_course()
  tab.right_click(css(".stage"))
  tab.point_at(css(".stage"), 100.0, 100.0)
  tab.pointer_down()
  wait(1s)
  tab.point_at(css(".stage"), 300.0, 200.0)
  tab.pointer_up()
  expect reading(tab, "Strokes") == "1"
}

test "a tap does what the page said it would" {
  tab = open_course()
  expect reading(tab, "Left alone") == "Orbits 26 m up"

  // Kepler puts the far side at 81 / 47 of the tee orbit's radius.
  rock = course.lay_out(1, 1).rocks[0]
  promise = "Orbits 26–{((rock.radius + 26.0) * 81.0 / 47.0 - rock.radius).to_fixed(0)} m up"
  expect reading(tab, "If you tap") == promise
  tap(tab)
  expect reading(tab, "Left alone") == promise and reading(tab, "Pulled by") == rock.name
}

test "a lost ball comes back to its tee with no penalty" {
  tab = open_course()
  for _ in 0..3 { tap(tab) }
  expect reading(tab, "Left alone") == "Out of bounds"
  expect becomes_true(15s, () => reading(tab, "Left alone") == "Orbits 26 m up")
  expect reading(tab, "Strokes") == "3"
}

// The color on one of the canvases at a point of the first hole.
fn color_at(tab: BrowserTab, canvas: Str, point: Vector) -> TestColor {
  box = tab.bounding_box(css(".stage"))
  at = Camera(course.lay_out(1, 1), Vector { x: box.width, y: box.height }).place(point)
  tab.color_at(css(canvas), at.x, at.y)
}

test "the fairway is drawn where a rock pulls, and the ball's zone is lit, at any size" {
  set_time_limit(120s)
  tab = open_course()
  (width, height) = each((1280, 800), (390, 800))
  tab.resize(width, height, pixel_ratio: 2.0)
  wait(200ms)
  hole = course.lay_out(1, 1)
  for rock in hole.rocks {
    for turn in 0..12 {
      point = rock.center + Vector.polar(rock.reach + [-4.5, 4.5][turn % 2], F64(turn) / 2.0)
      expect (color_at(tab, ".scenery", point).a > 200) == (hole.owner(point) is not none)
      expect (color_at(tab, ".action", point).a > 0) == (hole.owner(point) == 0)
    }
  }
}

test "the dots are drawn where the ball then goes" {
  tab = open_course()
  tap(tab)
  wait(200ms)

  var model = Play(course.lay_out(1, 1))
  model.press()
  white = TestColor { r: 255, g: 255, b: 255, a: 255 }
  for _ in 0..3 {
    model.wait(60)
    dot = model.ball.position
    expect color_at(tab, ".action", dot) == white

    // The ball is wider than a dot, so only the ball covers a point just beside one.
    beside = dot + model.ball.velocity.turned().with_length(2.2)
    expect color_at(tab, ".action", beside).a < 255
    expect becomes_true(1200ms, () => color_at(tab, ".action", beside).a == 255)
  }
}

test "the dust, the cup and the caddie's gold are drawn where they are" {
  tab = open_course()
  wait(200ms)
  model = Play(course.lay_out(1, 1))
  dust = color_at(tab, ".scenery", model.hole.clouds[0].center)
  expect dust.r > dust.g > dust.b

  inward = (model.hole.green().center - model.hole.cup()).with_length(2.5)
  expect color_at(tab, ".scenery", model.hole.cup() + inward).g < 30

  stretch = caddie.advise(model.hole, model.ball)?.stretch else panic("there's no advice")
  middle = stretch[stretch.size / 2]
  gold = color_at(tab, ".action", middle.position + middle.velocity.turned().with_length(-3.0))
  expect gold.r > 200 and gold.b < 100
}

test "the light moves to the next zone with the ball" {
  set_time_limit(120s)
  tab = open_course()
  for _ in 0..2 { follow_caddie(tab) }
  expect becomes_true(10s, () => reading(tab, "Pulled by") == "Icarus")
  wait(200ms)
  for index, rock in course.lay_out(1, 1).rocks {
    is_lit = color_at(tab, ".action", rock.center - Vector { y: 0.9 * rock.reach }).a > 0
    expect is_lit == (index == 1)
  }
}

test "a ball that's paused just beyond a gate is said to be pulled by its new rock" {
  set_time_limit(120s)
  var play = played(1, [62, 347], 347)
  while play.hole.owner(play.ball.position) == 0 { play.advance() }
  expect reading(open_paused(1, play), "Pulled by") == "Icarus"
}

test "in each frame round a gate or the rim, the rock that's named is the one whose zone is lit" {
  set_time_limit(120s)
  var flight = each(played(1, [62, 347], 347), played(1, [100, 100, 100], 100))
  var crossings = List<Int>()
  while flight.ball.motion == :flying {
    owner = flight.hole.owner(flight.ball.position)
    flight.advance()
    if flight.hole.owner(flight.ball.position) != owner { crossings.push(flight.ticks) }
  }

  expect not crossings.is_empty()
  for tick in crossings {
    play = played(1, flight.arcs.map(arc => arc.tick), tick - 2)
    tab = open_paused(1, play, screen: :phone)
    canvas = Canvas(tab, ".action", play)

    // In slow motion, this is three frames to a tick.
    tab.set_frame_rate(45)
    wait(200ms)
    tab.press("s")
    var named = Set<Text>()
    for _ in 0..9 {
      lit = play.hole.rocks.first_where(
        rock => canvas.color_at(rock.center + Vector { y: 0.9 * rock.reach }).a > 0
      )
      expect reading(tab, "Pulled by") == (lit?.name else "Nothing")
      named.add(reading(tab, "Pulled by"))
      wait(23ms)
    }

    expect named.size >= 2
    tab.close()
  }
}

test "the hole stays sharp when its window is moved to a sharper screen" {
  tab = open_course()
  wait(200ms)
  tab.resize(1280, 800, pixel_ratio: 2.0)
  wait(200ms)
  expect tab.attribute(css(".scenery"), "width") == "2560"
}
